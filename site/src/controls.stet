// The dials and buttons that steer the trip.
import ./dial { Dial }
import ./game
import ./rules/calendar { date_text }
import ./rules/plan { Launch, fastest_launch, half_turn, last_launch_week, slowest_launch }
import ./story/figures { heading_text, speed_text }

pub view Controls() {
  <section class="controls" aria-label="Controls">
    <LaunchDials launch={game.trip.plan.launch}/>
  </section>
}

view LaunchDials(launch: Launch) {
  <Dial
    label="Launch date"
    reading={date_text(launch.week)}
    setting={launch.week}
    low={0}
    high={last_launch_week}
    on.turn={game.aim(Launch { ..launch, week: value })}
  />
  <Dial
    label="Direction"
    reading={heading_text(launch.heading)}
    setting={launch.heading}
    low={-half_turn}
    high={half_turn}
    on.turn={game.aim(Launch { ..launch, heading: value })}
  />
  <Dial
    label="Speed"
    reading={speed_text(launch.speed)}
    setting={launch.speed}
    low={slowest_launch}
    high={fastest_launch}
    on.turn={game.aim(Launch { ..launch, speed: value })}
  />
}
