// The note, unfolded, with its reply.
import widgets/dialog
import ./commentary
import ./game
import ./keys
import ./script { script_for }
import ./timetable { StarRow }

pub view Delivery() {
  live words = script_for(game.topic)
  live class = game.round.lesson.room
  live addressee = @class.friends[@class.addressee()].pupil.label
  live confession = if game.round.has_peeked { " and a peek at the answer" } else { "" }

  <dialog.Dialog
    class="delivery"
    aria-label="The note"
    on.close={game.fold_note()}
    on.keydown={keys.ignore_held_space(event)}
  >
    <h2>"To {@addressee}"</h2>
    <p class="handwriting sent">{@words.note}</p>
    <h2 class="replier">"{@addressee} writes back"</h2>
    <p class="handwriting reply">{@words.reply}</p>
    <div class="result">
      <StarRow count={game.round.stars()}/>
      <p>"Delivered with {commentary.tally(game.round)}{@confession}."</p>
      if game.next_topic is none { <strong>"The bell rings. Class dismissed!"</strong> }
    </div>
    <footer class="row">
      <button on.click={game.begin(game.topic)}>"Play it again"</button>
      if game.next_topic is some(next) {
        <button class="primary" autofocus on.click={game.begin(next)}>"Next lesson"</button>
      } else {
        <button class="primary" autofocus on.click={game.fold_note()}>"Fold it up"</button>
      }
    </footer>
  </dialog.Dialog>
}
