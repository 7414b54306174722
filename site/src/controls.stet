// The dials and buttons that steer the trip.
import widgets/tabs
import ./correction { CorrectionPanel }
import ./current
import ./dial { Dial }
import ./game
import ./hints { Hints, PutBack }
import ./history { UndoButtons }
import ./manifest { count_text }
import ./rules/calendar { date_text, month_text }
import ./rules/plan { Launch, fastest_launch, half_turn, last_launch_week, slowest_launch }
import ./rules/system { km_per_second }
import ./story/figures { heading_text, speed_text }

type Part = fling | correction

pub view Controls() {
  <section class="controls" aria-label="Controls">
    if game.phase == :aiming {
      <Planner/>
    } else {
      <Instruments/>
      <CorrectionPanel/>
    }
    if game.phase != :aiming {
      <div class="ways-out">
        <button on.click={game.return_to_dock()}>"Back to dock"</button>
        <button on.click={game.skip_to_end()}>"Skip to end"</button>
      </div>
    }
    <div class="actions">
      <p class="count" aria-hidden="true">{count_text()}</p>
      <button class="primary" on.click={game.go_or_pause()}>
        match game.phase {
          :aiming => "Launch"
          :paused => "Resume"
          :flying | :over => "Pause"
        }
      </button>
    </div>
  </section>
}

view Planner() {
  var part = Part.fling

  <div class="planner-head">
    <tabs.Tabs
      id="plan"
      aria-label="The plan"
      items={Part.all}
      selected={@part}
      on.select={@part = value}
    >
      view label(tab) {
        match tab {
          :fling => "The fling"
          :correction if current.trip.plan.correction is none => "Correction"
          :correction => "Correction (planned)"
        }
      }
    </tabs.Tabs>
    <UndoButtons/>
  </div>
  <tabs.Panel id="plan">
    match @part {
      :fling => {
        <LaunchDials launch={current.trip.plan.launch}/>
        <Hints/>
      }
      :correction => {
        <CorrectionPanel/>
        <LaunchLimit/>
      }
    }
  </tabs.Panel>
  <PutBack/>
}

view Instruments() {
  live speed = current.trip.route.ships[game.week].velocity.length() / km_per_second

  <div class="flight-head">
    <dl class="instruments">
      <div><dt>"Date"</dt><dd>{month_text(game.week)}</dd></div>
      <div><dt>"Speed"</dt><dd>"{@speed.to_fixed(1)} km/s"</dd></div>
    </dl>
    if game.phase == :paused { <UndoButtons/> }
  </div>
}

view LaunchDials(launch: Launch) {
  <Dial
    label="Launch date"
    reading={date_text(launch.week)}
    setting={launch.week}
    low={0}
    high={current.trip.plan.latest_launch()}
    on.turn={current.aim(Launch { ..launch, week: value })}
  />
  <LaunchLimit/>
  <Dial
    label="Direction"
    reading={heading_text(launch.heading)}
    setting={launch.heading}
    low={-half_turn}
    high={half_turn}
    on.turn={current.aim(Launch { ..launch, heading: value })}
  />
  <Dial
    label="Speed"
    reading={speed_text(launch.speed)}
    setting={launch.speed}
    low={slowest_launch}
    high={fastest_launch}
    on.turn={current.aim(Launch { ..launch, speed: value })}
  />
}

view LaunchLimit() {
  plan = current.trip.plan

  <div aria-live="polite">
    if plan.launch.week == plan.latest_launch() and plan.launch.week < last_launch_week {
      <p class="note">"To launch later, move or remove the correction."</p>
    }
  </div>
}
