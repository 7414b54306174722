import ./plan { Launch, Plan }

fn plan_at(speed: Int) -> Plan { Plan { launch: Launch { week: 0, heading: 0, speed } } }

// With so few plans, a change often leaves the plan as it was.
type Speed = Int where 100 <= it <= 102
type Move = change(Speed) | drag(List<Speed>) | load(Speed) | undo | redo

test "Undo and Redo walk along a list of the steps that changed the plan" (moves: List<Move>) {
  var plan = plan_at(100), steps = Steps(plan_at(100))
  var made = List<(Plan, Plan)>(), done = 0
  for move in moves {
    before = copy plan
    match move {
      :change(speed) => plan = plan_at(speed)
      :drag(speeds) => for speed in speeds { plan = plan_at(speed) }
      :load(speed) => {
        plan = plan_at(speed)
        steps = steps.resumed(plan)
      }
      :undo => if done > 0 {
        done -= 1
        steps = steps.undone(plan)
        plan = steps.start
        expect plan == made[done].0
      }
      :redo => if done < made.size {
        steps = steps.redone(plan)
        plan = steps.start
        expect plan == made[done].1
        done += 1
      }
    }

    if move is :change(_) | :drag(_) and plan != before {
      made.truncate(done)
      made.push((before, plan))
      done += 1
    }

    expect steps.can_undo(plan) == (done > 0) and steps.can_redo(plan) == (done < made.size)
    steps = steps.ended(plan)
  }
}

test "the last thousand steps are kept" {
  var steps = Steps(plan_at(100))
  for step in 1..=1100 { steps = steps.ended(plan_at(100 + step % 800)) }
  for step in reverse 100..1100 {
    steps = steps.undone(steps.start)
    expect steps.start == plan_at(100 + step % 800)
  }

  expect not steps.can_undo(steps.start)
}

test "a flight's steps are all kept" {
  var steps = Steps.unlimited(plan_at(100))
  for step in 1..=1100 { steps = steps.ended(plan_at(100 + step % 800)) }
  for _ in 0..1100 { steps = steps.undone(steps.start) }
  expect steps.start == plan_at(100) and not steps.can_undo(steps.start)
}
