import widgets/dialog
import widgets/shortcuts
import ./keys

pub view Help(on.close) {
  <dialog.Dialog
    class="help enamel"
    aria-label="Class rules"
    on.close={on.close()}
    on.keydown={keys.ignore_held_space(event)}
  >
    <header class="row">
      <h2>"Class rules"</h2>
      <button class="primary end" on.click={on.close()}>"Got it"</button>
    </header>
    <ol>
      <li>
        <strong>"A thrown note copies the chalk. "</strong>
        "It sets off along your aim, and bends whenever the chalk does. A square on the board is a tile on the floor."
      </li>
      <li>
        <strong>"Press, aim and let go. "</strong>
        "Hold the pointer or Space down, and the note flies as it comes up. To call a throw off, press Escape, or lift the pointer outside the picture. If you miss your moment, she’ll draw the figure again."
      </li>
      <li>
        <strong>"Green circles catch, and red circles tell. "</strong>
        "Walls and round tables stop a note too, but it sails over everyone who’s working."
      </li>
      <li>
        <strong>"When the chalk lifts, the note drops. "</strong>
        "After any miss, it goes back to whoever threw it."
      </li>
      <li>
        <strong>"Two misses are free. "</strong>
        "A third miss or a peek leaves you two stars, and a sixth miss leaves you one."
      </li>
      <li>
        <strong>"Study stops the class, for free. "</strong>
        "Pencil in a plan: press the board to pick a moment, and the floor to aim. The arrow keys and the round buttons take small steps."
      </li>
      <li>
        <strong>"From lesson 4, Trace shows the plan’s whole flight. "</strong>
        "It costs a sheet, which counts toward the stars as a miss does, and serves that desk for the rest of the go."
      </li>
      <li>
        <strong>"When you’re Ready, make the throw by hand. "</strong>
        "The aim is held to your plan, and she resumes two seconds before it. Follow the count of 3, 2, 1, and let go as the chalk reaches the pencil pin. Within 1/10 s of it, early or late, is near enough, and makes the plan’s throw. Each desk keeps its plan until you press Rub out."
      </li>
    </ol>
    <shortcuts.Sheet commands={keys.commands}/>
  </dialog.Dialog>
}
