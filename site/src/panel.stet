// The words and buttons beside the classroom.
import ./commentary
import ./game

pub view Panel() {
  <div class="panel">
    <Commentary/>
  </div>
}

view Commentary() {
  live remark = commentary.remark_on(game.round, game.hold_back.running)

  <section class="commentary enamel" class.missed={game.has_missed}>
    <div role="status">
      <h3>{@remark.headline}</h3>
      <p>{@remark.detail}</p>
    </div>
    <div class="row">
      if game.has_missed {
        <button class="primary" on.click={game.try_again()}>"Try again"</button>
      }
      <span class="misses end">{game.round.misses().with_noun("miss", "misses")}</span>
    </div>
  </section>
}
