// The card that says what to do next.
import ./jar_picture { JarPicture }
import ./loaf_picture { LoafPicture }
import ./measuring { Measure }
import ./plan { Entry }
import ./ready_by { ReadyBy }
import ./recording { Corrections, StepButtons, clear_batch }
import ./start_picker { StartPicker }
import ./state
import ./words { clock_time, instructions, span, time_and_day, time_left, title }

pub view Prompt() {
  <section class="panel lead prompt" aria-label="What to do">
    <div class="beside-jar">
      <div class="stack">
        <UnderWay/>
        if state.plan.next() is some(next) { <NextStep next={next}/> } else { <Finished/> }
        if state.bake.is_rising() and state.jar is some(jar) {
          <Measure jar={jar} key={jar.stage}/>
        }
      </div>
      <Picture/>
    </div>
    <ReadyBy/>
    <Corrections/>
  </section>
}

// The jar gives way to the loaf once its rise is over.
view Picture() {
  if state.jar is some(jar) and not jar.is_over(state.bake) {
    <JarPicture jar={jar}/>
  } else {
    <LoafPicture is_baked={state.plan.next() is none}/>
  }
}

// A stage's note stays in sight while the baker is working through it.
view UnderWay() {
  entry = state.plan.entries.last_where(entry => entry.is_done) else return
  end = entry.at + entry.minutes

  if entry.step.chore != :begin or state.now >= end { return }
  <p class="under-way">
    <strong>
      "{title(state.bake.recipe, entry.step)}, until about {clock_time(end)}. "
      if state.hours.clash(max(entry.at, state.now), end) is some(absence) {
        "That runs into {absence}. "
      }
    </strong>
    {instructions(state.bake.recipe, entry.step)}
  </p>
}

fn countdown(at: Int) -> Text {
  if at <= state.now {
    return if state.bake.has_begun() { "Due now" } else { "First step" }
  }

  "In {time_left(at - state.now)}, at {time_and_day(at, state.now, state.hours.zone)}"
}

view NextStep(next: Entry) {
  <hgroup>
    <p class="when">{countdown(next.at)}</p>
    <h2>{title(state.bake.recipe, next.step)}</h2>
  </hgroup>
  <p>{instructions(state.bake.recipe, next.step)}</p>
  if not state.bake.has_begun() { <StartPicker/> }
  <StepButtons next={next}/>
}

view Finished() {
  finish = state.plan.finish()

  <hgroup>
    <p class="when">
      if finish > state.now { {countdown(finish)} } else { "All done" }
    </p>
    <h2>
      if finish > state.now { "Nearly there" } else { "Ready to eat" }
    </h2>
  </hgroup>
  <p>
    "{state.bake.recipe.name}: {span(finish - state.plan.timings[0].begin)} from flour to table."
  </p>
  if finish <= state.now {
    <div class="row">
      <button class="primary" on.click={clear_batch(state.bake)}>"Plan another bake"</button>
    </div>
  }
}
