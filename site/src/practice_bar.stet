// The invitation to a practice bake, and its controls.
import icons { Icon }
import ./state
import ./words { clock_time }

pub view PracticeBar() {
  if state.practice is not none {
    <aside class="bar practicing" aria-label="Practice">
      <p>
        <strong>"Practice bake. It's {clock_time(state.now)}."</strong>
        <span class="wide-only">" This pretend dough is slower than its recipe."</span>
      </p>
      <div class="row">
        <button
          class="primary"
          autofocus
          disabled={state.is_finished}
          on.click={state.advance_practice()}
        >
          <Icon name={icons.fast_forward}/>"Do the next thing"
        </button>
        <button on.click={state.end_practice()}>"End practice"</button>
      </div>
    </aside>
  } else if not state.bake.has_begun() {
    <aside class="bar" aria-label="Practice">
      <p class="muted">
        "Bread that fits round your sleep and your work. You measure, and the plan follows."
      </p>
      <button on.click={state.begin_practice()}>
        <Icon name={icons.play}/>"Try a practice bake"
      </button>
    </aside>
  }
}
