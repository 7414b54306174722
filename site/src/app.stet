import ./controls { Controls }
import ./game
import ./hand
import ./help { Help, press_key }
import ./manifest { Manifest }
import ./report { Report }
import ./stage { Stage }

view Page() {
  <div
    class="dark"
    on.keydown={if event.key == "Escape" { hand.cancel() } else { press_key(event) }}
  >
    if game.phase == :over { <Report/> } else { <Bridge/> }
    <Help/>
  </div>
}

view Bridge() {
  <main class="game">
    <header class="masthead">
      <h1>"Wake Me at " <em>"Saturn"</em></h1>
      <p>"Five sleepers, five alarms and no engine. Pass each one's world while they're awake."</p>
    </header>
    <Stage/>
    <Manifest/>
    <Controls/>
  </main>
}
