import widgets/toasts
import ./album
import ./controls { Controls }
import ./current
import ./game
import ./help { Help }
import ./history
import ./input/hand
import ./input/holds
import ./input/keys
import ./input/presses
import ./manifest { Manifest }
import ./report { Report }
import ./rules/flight { Flight }
import ./rules/trip { Trip }
import ./saves
import ./saves/ledger
import ./saves/main_save
import ./stage { Stage }

// A trip starts over only by going back to the dock or choosing a voyage. The others that can make
// one are the page's opening, aiming, which does nothing once the ship is away, and the album,
// whose trip is only looked at.
claim never uses Trip.new except [
  current.return_to_dock,
  current.opening_trip,
  Trip.aim,
  Flight.replay,
]

claim never uses Flight.replay except [album.KeptFlight]
claim never uses current.return_to_dock except [game.return_to_dock]
claim never uses current.choose except [game.choose]

// Only game.stet sets the ship going, and moves it on.
claim never uses current.launch except [game.go_or_pause]
claim never uses current.advance_to except [game.skip_to_end, game.pass_time]

// `follow` sets a whole plan, and doesn't offer the old one back. Outside current.stet, that's only
// for a drag of the route and "Use this plan".
claim never uses current.follow except [
  hand.move,
  hand.cancel,
  game.use_plan,
  current.replace_plan,
  current.put_plan_back,
  current.undo,
  current.redo,
]

// A step ends as the player lets go or presses another key, on "Use this plan", and at a launch.
claim never uses current.end_step except [
  holds.end_step,
  holds.hold_key,
  game.use_plan,
  current.launch,
]

// No key or button gets around the test that the ship is docked or paused.
claim never uses current.undo except [history.undo]
claim never uses current.redo except [history.redo]

// Nothing saves a plan but a change to it.
claim never uses saves.save_plan except [game.save_plan]

// No control goes around saves.stet.
claim never uses main_save.rewrite except [saves.save]
claim never uses ledger.add except [saves.save_result]

view Page() {
  <div
    class="dark"
    on.keydown={keys.press_key(event)}
    on.mount={
      holds.watch_for_releases()
      presses.watch_for_doubles()
    }
  >
    if game.phase == :over { <Report/> } else { <Bridge/> }
    <Help/>
    <toasts.ToastList class.over-title={game.phase != :over}/>
  </div>
}

view Bridge() {
  <main class="game">
    <header class="masthead">
      <h1>"Wake Me at " <em>"Saturn"</em></h1>
      <p>"Five sleepers, five alarms and no engine. Pass each one's world while they're awake."</p>
    </header>
    <Stage/>
    <Manifest/>
    <Controls/>
  </main>
}
