// Asks when the baker wants her bread.
import ./clock
import ./state
import ./wanted { Wanted }

fn clear() { state.change_batch(it => it.want(none)) }

pub view ReadyBy() {
  var typed: Moment? = none
  var is_refused = false

  task show_saved_time {
    restart on state.batch.wanted

    @typed = state.batch.wanted.map(wanted => clock.moment(wanted.ready_by))
    @is_refused = false
  }

  fn submit() {
    @is_refused = false
    ready_by = clock.minute_of(@typed else return clear())
    clock.catch_up()
    wanted = Wanted.ask(ready_by, state.now)
    if wanted is none { @is_refused = true } else { state.change_batch(it => it.want(wanted)) }
  }

  <form class="ready-by" tabindex="-1" on.submit={submit()}>
    <div class="row">
      <label>"Ready by" <input type="datetime-local" value={edit @typed}/></label>
      <button>"Set time"</button>
      if state.batch.wanted is not none {
        <button type="button" class="ghost" on.click={clear()}>"Clear time"</button>
      }
    </div>
    if @is_refused {
      <p role="alert" class="danger">"Pick a time in the next seven days."</p>
    } else if state.batch.wanted is none {
      <small class="muted">"Optional. Without a time, the plan is for the earliest bread."</small>
    }
  </form>
}
