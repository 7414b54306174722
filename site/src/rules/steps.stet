// The changes to one voyage's plan, for Undo and Redo. Each method is given the plan as it stands.
import extra/undo { History }
import ./plan { FlyablePlan }

// Both ends are kept, since another tab can change the plan between one step and the next.
data Step { before: FlyablePlan, after: FlyablePlan }

// `start` is the plan from before the step that's under way, and `latest` the step before that.
pub type Steps {
  pub readonly start: FlyablePlan,
  latest: Step? = none,
  history: History<Step?> = History<Step?>.new(),
}
  claim @history.max_steps >= 100

pub fn Steps.new(start: FlyablePlan) -> Steps {
  claim result.start == start and not result.can_undo(start) and not result.can_redo(start)

  Steps { start }
}

// A flight keeps every step, so that all of it can be undone.
pub fn Steps.unlimited(start: FlyablePlan) -> Steps {
  claim result.start == start and not result.can_undo(start) and not result.can_redo(start)

  Steps { start, history: History<Step?>.new(max_steps: Size.largest()) }
}

// Goes on from a plan that was loaded, or that has lost a correction with no speed. It's no step.
pub fn Steps.resumed(self, plan: FlyablePlan) -> Steps {
  claim result.start == plan
  claim result.can_undo(plan) == @can_undo(@start) and result.can_redo(plan) == @can_redo(@start)

  Steps { ..self, start: plan }
}

// All that has changed since the last step is one step.
pub fn Steps.ended(self, plan: FlyablePlan) -> Steps {
  claim result.start == plan
  claim if plan == @start { identical(result, self) } else { not result.can_redo(plan) }

  if plan == @start { return self }
  var history = @history
  history.record(@latest)
  Steps { start: plan, latest: Step { before: @start, after: plan }, history }
}

pub fn Steps.can_undo(self, plan: FlyablePlan) -> Bool {
  plan != @start or (@latest is not none and @history.can_undo())
}

pub fn Steps.can_redo(self, plan: FlyablePlan) -> Bool { plan == @start and @history.can_redo() }

// This and `redone` give the plan to go to in `start`.
pub fn Steps.undone(self, plan: FlyablePlan) -> Steps {
  var steps = @ended(plan)
  step = steps.latest else return steps
  if steps.history.undo(edit steps.latest) { steps.start = step.before }
  steps
}

pub fn Steps.redone(self, plan: FlyablePlan) -> Steps {
  var steps = @ended(plan)
  if steps.history.redo(edit steps.latest) and steps.latest is some(step) {
    steps.start = step.after
  }

  steps
}

// Undo gives just the plan from before a step, even one that's still under way, and Redo just the
// one after it.
pub proof fn undoes_a_step(steps: Steps, after: FlyablePlan) {
  require after != steps.start

  spec before = steps.start
  claim steps.can_undo(after) and steps.ended(after).can_undo(after)
  claim steps.undone(after).start == before and steps.ended(after).undone(after).start == before
  claim steps.undone(after).can_redo(before) and steps.undone(after).redone(before).start == after
}

// A second Undo goes on to the step before.
pub proof fn undoes_the_step_before(steps: Steps, after: FlyablePlan) {
  require after != steps.start, steps.can_undo(steps.start)

  spec before = steps.start
  claim steps.undone(after).can_undo(before)
  claim steps.undone(after).undone(before).start == steps.undone(before).start
}

// However far back it is, Redo puts back all that Undo took, and goes to the end of that step.
pub proof fn redoes_any_undo(steps: Steps) {
  require steps.can_undo(steps.start)

  spec undone = steps.undone(steps.start)
  claim undone.can_redo(undone.start)
  claim steps.latest is some(step)
    and undone.start == step.before
    and identical(undone.redone(undone.start), Steps { ..steps, start: step.after })
}

// A change of plan that's no step doesn't alter where Undo and Redo go.
pub proof fn resumes_in_place(steps: Steps, plan: FlyablePlan) {
  claim if steps.can_undo(steps.start) {
    steps.resumed(plan).undone(plan).start == steps.undone(steps.start).start
  }

  claim if steps.can_redo(steps.start) and steps.redone(steps.start).latest is some(step) {
    steps.resumed(plan).redone(plan).start == step.after
  }
}
