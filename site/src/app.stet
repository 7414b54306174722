import widgets/toasts
import ./controls { Controls }
import ./current
import ./game
import ./hand
import ./help { Help, press_key }
import ./history
import ./manifest { Manifest }
import ./progress
import ./report { Report }
import ./rules/trip { Trip }
import ./stage { Stage }

// A trip starts over only by going back to the dock or choosing a voyage. The other two that can
// make one are the page's opening, and aiming, which does nothing once the ship is away.
claim never uses Trip.new except [current.return_to_dock, current.opening_trip, Trip.aim]
claim never uses current.return_to_dock except [game.return_to_dock]
claim never uses current.choose except [game.choose]

// Only a drag sets a whole plan without offering the old one back.
claim never uses game.follow except [hand.move, hand.cancel]

// Nothing saves a plan but a change to it.
claim never uses progress.save_plan except [game.save_plan]

view Page() {
  <div
    class="dark"
    on.keydown={if event.key == "Escape" { hand.cancel() } else { press_key(event) }}
    on.mount={history.watch_for_releases()}
  >
    if game.phase == :over { <Report/> } else { <Bridge/> }
    <Help/>
    <toasts.ToastList/>
  </div>
}

view Bridge() {
  <main class="game">
    <header class="masthead">
      <h1>"Wake Me at " <em>"Saturn"</em></h1>
      <p>"Five sleepers, five alarms and no engine. Pass each one's world while they're awake."</p>
    </header>
    <Stage/>
    <Manifest/>
    <Controls/>
  </main>
}
