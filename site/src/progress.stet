// What's kept in the browser between visits.
import json { Json }
import storage
import ./rules/plan { Plan }
import ./rules/timetable { Sailing }

// Sailings are saved by name, so that the timetable can be put in another order.
data Progress {
  sailing: Text = "",
  plans: Map<Text, Plan> = Map(),
  best: Map<Text, Int> = Map(),
  is_muted: Bool = false,
}

Progress is Json

live saved = storage.slot("progress", Progress {})

pub live is_muted = @saved.value.is_muted

pub fn last_sailing() -> Sailing { Sailing.from_name(@saved.value.sailing) else :night_mail }

pub fn plan_for(sailing: Sailing) -> Plan? { @saved.value.plans.get(sailing.name) }

// The most passengers that a finished trip has delivered.
pub fn best_on(sailing: Sailing) -> Int? { @saved.value.best.get(sailing.name) }

pub fn save_sailing(sailing: Sailing) { @saved.change(progress => progress.sailing = sailing.name) }

pub fn save_plan(sailing: Sailing, plan: Plan) {
  @saved.change(progress => {
    progress.sailing = sailing.name
    progress.plans[sailing.name] = plan
  })
}

pub fn save_result(sailing: Sailing, delivered: Int) {
  @saved.change(progress => {
    progress.best[sailing.name] = max(delivered, progress.best.get(sailing.name) else 0)
  })
}

pub fn save_muted(muted: Bool) { @saved.change(progress => progress.is_muted = muted) }
