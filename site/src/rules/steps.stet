// The changes to one voyage's plan, for Undo and Redo. Each method is given the plan as it stands.
import extra/undo { History }
import ./plan { FlyablePlan }

// Both ends are kept, since another tab can change the plan between one step and the next.
data Step { before: FlyablePlan, after: FlyablePlan }

// `start` is the plan from before the step that's under way, and `latest` the step before that.
pub type Steps {
  pub readonly start: FlyablePlan,
  latest: Step? = none,
  history: History<Step?> = History<Step?>.new(),
}

pub fn Steps.new(start: FlyablePlan) -> Steps {
  claim result.start == start and not result.can_undo(start) and not result.can_redo(start)

  Steps { start }
}

// Goes on from a plan that was loaded, which is no step.
pub fn Steps.resume(edit self, plan: FlyablePlan) { @start = plan }

// All that has changed since the last step is one step.
pub fn Steps.end(edit self, plan: FlyablePlan) {
  claim @start == plan
  claim if plan == old @start { identical(self, old self) } else { not @can_redo(plan) }

  if plan == @start { return }
  @history.record(@latest)
  @latest = Step { before: @start, after: plan }
  @start = plan
}

pub fn Steps.can_undo(self, plan: FlyablePlan) -> Bool {
  plan != @start or (@latest is not none and @history.can_undo())
}

pub fn Steps.can_redo(self, plan: FlyablePlan) -> Bool { plan == @start and @history.can_redo() }

// This and `redo` leave the plan to go to in `start`.
pub fn Steps.undo(edit self, plan: FlyablePlan) {
  @end(plan)
  step = @latest else return
  if @history.undo(edit @latest) { @start = step.before }
}

pub fn Steps.redo(edit self, plan: FlyablePlan) {
  @end(plan)
  if @history.redo(edit @latest) and @latest is some(step) { @start = step.after }
}
