// A recipe is a list of stages. Each begins with some hands-on work, and then the dough waits.
import json { Json }

// What ends a stage's wait. A rest goes by the clock, and a rise by the jar. A proof keeps the pace
// that the jar last showed.
pub table Wait | label: Str {
  rest         | "Rest"
  rise         | "Rise"
  proof        | "Proof"
}

pub const max_stages = 12

pub type WorkMinutes = Int where 1 <= it <= 180, "Enter 1 to 180 minutes."
pub type WaitMinutes = Int where 0 <= it <= 1440, "Enter 0 to 1440 minutes, which is a day."
pub type TargetPercent = Int where 10 <= it <= 300, "Enter 10 to 300 percent."
pub type FoldCount = Int where 0 <= it <= 10, "Enter 0 to 10 folds."
pub type FoldGap = Int where 10 <= it <= 120, "Enter 10 to 120 minutes."
pub type FridgeHours = Int where 2 <= it <= 48, "Enter 2 to 48 hours."

pub data Stage {
  key id: Int,
  name: Text,
  note: Text = "",
  work_minutes: WorkMinutes = 10,
  wait: Wait = :rest,
  wait_minutes: WaitMinutes = 30,
  // How much a rise should grow in the jar. At 100, it has doubled.
  target_percent: TargetPercent = 75,
  folds: FoldCount = 0,
  fold_gap: FoldGap = 30,
  can_chill: Bool = false,
  max_fridge_hours: FridgeHours = 16,
}

pub type Stages = List<Stage> where 1 <= it.size <= max_stages

pub data Recipe { key id: Int, name: Text, stages: Stages }
pub Recipe is Json

pub fn Recipe.unused_stage_id(self) -> Int { (@stages.map(stage => stage.id).max() else 0) + 1 }

// Replaces the stage that has the same id, or else adds this one at the end if there's room.
pub fn Recipe.put_stage(edit self, stage: Stage) {
  if @stages.find_where(other => other.id == stage.id) is some(index) {
    @stages[index] = stage
  } else if @stages.size < max_stages {
    @stages = @stages + [stage]
  }
}

// The only stage can't be removed.
pub fn Recipe.remove_stage(edit self, id: Int) {
  rest = @stages.filter(stage => stage.id != id)
  if not rest.is_empty() { @stages = rest }
}
