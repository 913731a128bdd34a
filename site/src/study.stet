// The panel's part in a study.
import icons { Icon }
import ./commentary
import ./game
import ./rules/advice { ticks_a_step }
import ./rules/flight { Throw }

pub view Planner(plan: Throw) {
  <div class="planner">
    <Step label="1/20 s earlier" on.step={game.step_moment(-ticks_a_step)}>
      <Icon name={icons.step_back}/>
    </Step>
    <Step label="1/20 s later" on.step={game.step_moment(ticks_a_step)}>
      <Icon name={icons.step_forward}/>
    </Step>
    <output class="reading">{commentary.reading_of(plan)}</output>
    <Step label="1° counterclockwise" on.step={game.turn_by(1)}>
      <Icon name={icons.rotate_ccw}/>
    </Step>
    <Step label="1° clockwise" on.step={game.turn_by(-1)}><Icon name={icons.rotate_cw}/></Step>
  </div>
}

view Step(label: Str, children: view(), on.step) {
  <button class="icon" aria-label={label} data-tip={label} on.click={on.step()}>children()</button>
}

pub view TracingPaper() {
  <div class="tracing-paper row" aria-live="polite">
    if game.round.tracing() is some(flight) {
      <strong>{commentary.forecast(game.round, flight)}</strong>
    } else if game.round.can_trace() {
      <button
        data-tip="See the whole flight. A sheet counts toward the stars as a miss does"
        on.click={game.take_sheet()}
      >
        "Trace " <small>"costs a sheet"</small>
      </button>
    }
  </div>
}
