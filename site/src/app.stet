import ./controls { Controls }
import ./hand
import ./manifest { Manifest }
import ./stage { Stage }

view Page() {
  <main class="game dark" on.keydown.escape={hand.cancel()}>
    <header class="masthead">
      <h1>"Wake Me at " <em>"Saturn"</em></h1>
      <p>"Five sleepers, five alarms and no engine. Pass each one's world while they're awake."</p>
    </header>
    <Stage/>
    <Manifest/>
    <Controls/>
  </main>
}
