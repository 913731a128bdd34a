// The words and buttons beside the classroom.
import ./commentary
import ./focus
import ./game
import ./options
import ./script { script_for }
import ./study { Planner, TracingPaper }
import ./timetable { StarRow, Timetable }

pub view Panel() {
  <div class="panel">
    <section class="lesson enamel">
      <small>"Lesson {game.topic.number()}"</small>
      <h2>{script_for(game.topic).title}</h2>
      <p>{script_for(game.topic).tip}</p>
    </section>
    <Commentary/>
    <Timetable/>
    <Switches/>
  </div>
}

view Switches() {
  // A label focuses its switch as it's clicked, which is too late for `focus.keep_from_pointers` to
  // stop. Someone who tabbed to a switch keeps their place, since a key's click has a count of 0.
  action refocus_after_click() {
    restart if running

    // A click comes before its switch's change, which is lost if the page is drawn in between.
    await sleep(0s)
    if not game.is_help_open { focus.give_to_classroom_after_draw() }
  }

  <footer class="switches row" on.click={if event.click_count > 0 { refocus_after_click() }}>
    <Switch label="Slow chalk" is_on={options.is_slow} on.flip={options.set_slow(value)}/>
    <Switch label="Sound" is_on={options.has_sound} on.flip={options.set_sound(value)}/>
    <button class="small end" on.click={game.open_help()}>"Rules"</button>
  </footer>
}

view Switch(label: Str, is_on: Bool, on.flip: Bool) {
  <label>
    <input type="checkbox" role="switch" checked={is_on} on.change={on.flip(checked)}/>
    {label}
  </label>
}

view Commentary() {
  live remark = commentary.remark_on(game.round, game.show_refusal.running)

  <section
    id="commentary"
    class="commentary enamel"
    class.missed={game.has_missed}
    class.studying={game.is_studying}
  >
    <div role="status" data-in-waiting={commentary.words_in_waiting(game.round)}>
      <h3>{@remark.headline}</h3>
      <p>{@remark.detail}</p>
    </div>
    if game.round.plan() is some(plan) {
      if game.is_studying {
        <Planner plan={plan}/>
        <TracingPaper/>
      } else {
        <p class="held">"The aim is held to your plan: {commentary.reading_of(plan)}."</p>
      }
    }
    <div id="buttons" class="row">
      if game.is_studying {
        <button class="primary" on.click={game.ready()}>"Ready"</button>
      } else if game.has_missed {
        <button class="primary" on.click={game.try_again()}>"Try again"</button>
      } else if game.is_delivered {
        <button class="primary" on.click={game.unfold_note()}>"Read the note"</button>
      }
      if game.round.can_peek() {
        <button data-tip="See the answer, for two stars at most" on.click={game.peek()}>
          "Peek"
        </button>
      }
      if game.round.can_study() {
        <button data-tip="Stop the class for free" data-tip-keys="S" on.click={game.study()}>
          "Study"
        </button>
      }
      if game.round.plan() is not none and game.round.phase is not :flying(_) {
        <button on.click={game.rub_out()}>"Rub out"</button>
      }
      <span class="misses end">
        <StarRow count={game.round.stars()}/>
        <span>{commentary.tally(game.round)}</span>
      </span>
    </div>
  </section>
}
