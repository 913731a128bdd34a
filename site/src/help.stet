import widgets/dialog
import widgets/shortcuts
import ./keys

pub view Help(on.close) {
  <dialog.Dialog
    class="help enamel"
    aria-label="Class rules"
    on.close={on.close()}
    on.keydown={keys.ignore_held_space(event)}
  >
    <header class="row">
      <h2>"Class rules"</h2>
      <button class="primary end" on.click={on.close()}>"Got it"</button>
    </header>
    <ol>
      <li>
        <strong>"A thrown note copies the chalk. "</strong>
        "It sets off along your aim, and bends whenever the chalk does. A square on the board is a tile on the floor."
      </li>
      <li>
        <strong>"Press, aim and let go. "</strong>
        "Hold the pointer or Space down, and the note flies as it comes up. To call a throw off, press Escape, or lift the pointer outside the picture. If you miss your moment, she’ll draw the figure again."
      </li>
      <li>
        <strong>"Green circles catch, and red circles tell. "</strong>
        "Walls and round tables stop a note too, but it sails over everyone who’s working."
      </li>
      <li>
        <strong>"When the chalk lifts, the note drops. "</strong>
        "After any miss, it goes back to whoever threw it."
      </li>
      <li>
        <strong>"Two misses are free. "</strong>
        "A third miss or a peek leaves you two stars, and a sixth miss leaves you one."
      </li>
    </ol>
    <shortcuts.Sheet commands={keys.commands}/>
  </dialog.Dialog>
}
