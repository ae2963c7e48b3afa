// The dialog for one stage. Nothing is changed until it's saved.
import widgets/dialog
import ./recipe {
  FoldCount, FoldGap, FridgeHours, Stage, TargetPercent, Wait, WaitMinutes, WorkMinutes,
}
import ./words { span }

table explanation(wait: Wait) -> Str {
  :rest  => "A rest goes by the clock."
  :rise  => "You measure a rise in the jar, and it ends when the dough gets there."
  :proof => "A proof runs long or short, as the rise before it did."
}

pub view StageForm(stage: Stage, on.save: Stage, on.close) {
  var name = stage.name
  var note = stage.note
  var wait = stage.wait
  var can_chill = stage.can_chill
  var work_minutes: WorkMinutes? = stage.work_minutes
  var wait_minutes: WaitMinutes? = stage.wait_minutes
  var target_percent: TargetPercent? = stage.target_percent
  var folds: FoldCount? = stage.folds
  var fold_gap: FoldGap? = stage.fold_gap
  var max_fridge_hours: FridgeHours? = stage.max_fridge_hours

  // A field that was left blank and then hidden keeps the value that it had.
  fn save() {
    on.save(Stage {
      id: stage.id,
      name: @name.trim(),
      note: @note.trim(),
      work_minutes: @work_minutes else stage.work_minutes,
      wait: @wait,
      wait_minutes: @wait_minutes else stage.wait_minutes,
      target_percent: @target_percent else stage.target_percent,
      folds: @folds else stage.folds,
      fold_gap: @fold_gap else stage.fold_gap,
      can_chill: @can_chill,
      max_fridge_hours: @max_fridge_hours else stage.max_fridge_hours,
    })
  }

  <dialog.AlertDialog aria-label="Stage" on.close={on.close()}>
    <form on.submit={save()}>
      <h2>
        if stage.name.is_empty() { "New stage" } else { "Edit stage" }
      </h2>
      <div class="pair">
        <label>"Name" <input required maxlength="30" value={edit @name}/></label>
        <label>
          "Hands-on minutes" <input required inputmode="numeric" value={edit @work_minutes}/>
        </label>
      </div>
      <label>"What to do" <textarea maxlength="600" value={edit @note}></textarea></label>
      <div class="pair">
        <label>
          "Then a"
          <select value={edit @wait}>
            for choice in Wait.all { <option value={choice.name}>{choice.label}</option> }
          </select>
        </label>
        <label>
          "Minutes to wait" <input required inputmode="numeric" value={edit @wait_minutes}/>
        </label>
        if @wait == :rise {
          <label>
            "Percent to rise" <input required inputmode="numeric" value={edit @target_percent}/>
          </label>
        }
      </div>
      <small class="muted">
        {explanation(@wait)}
        if @wait_minutes is some(minutes) and minutes > 60 { " You've allowed {span(minutes)}." }
      </small>
      <div class="pair">
        <label>"Folds" <input required inputmode="numeric" value={edit @folds}/></label>
        if @folds != 0 {
          <label>
            "Minutes between folds" <input required inputmode="numeric" value={edit @fold_gap}/>
          </label>
        }
      </div>
      <label>
        <input type="checkbox" role="switch" checked={edit @can_chill}/>
        "The dough may be chilled in this stage"
      </label>
      if @can_chill {
        <label>
          "Most hours in the fridge"
          <input required inputmode="numeric" value={edit @max_fridge_hours}/>
        </label>
      }
      <footer>
        <button type="button" on.click={on.close()}>"Cancel"</button>
        <button class="primary" disabled={@name.is_blank()}>"Save stage"</button>
      </footer>
    </form>
  </dialog.AlertDialog>
}
