// The panel's part in a study.
import ./commentary
import ./rules/flight { Throw }

pub view Planner(plan: Throw) {
  <output class="reading" aria-label="The plan">{commentary.reading_of(plan)}</output>
}
