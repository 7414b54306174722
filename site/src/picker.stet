// The choice of voyage.
import icons { Icon }
import widgets/dialog
import ./album { KeptFlight, Marks }
import ./game
import ./hand
import ./rules/charting { Level }
import ./rules/flight { Flight }
import ./rules/timetable { Sailing }
import ./rules/voyage { passenger_count }
import ./saves

pub view Picker() {
  var is_open = false

  // It's a copy, so it stays as it is if another tab beats it meanwhile.
  var on_show: (Sailing, Flight)? = none

  fn open() {
    game.pause()
    hand.let_go()
    @is_open = true
  }

  fn pick(sailing: Sailing) {
    if sailing != game.sailing { game.choose(sailing) }
    @is_open = false
  }

  fn use_plan(sailing: Sailing, flight: Flight) {
    game.use_plan(sailing, flight.plan)
    @on_show = none
    @is_open = false
  }

  <button class="ghost current" aria-haspopup="dialog" on.click={open()}>
    <small>"Voyage {game.sailing.number()} "</small>
    "{game.sailing.title}"
    <Icon name={icons.chevron_down}/>
  </button>
  if @is_open {
    <dialog.Dialog class="voyages" aria-label="Voyages" on.close={@is_open = false}>
      <header>
        <h2>"Voyages"</h2>
        <button class="ghost icon" aria-label="Close" on.click={@is_open = false}>
          <Icon name={icons.x}/>
        </button>
      </header>
      for level in Level.all {
        <h3>"{level.label} "<small>{level_note(level)}</small></h3>
        <div class="sailings">
          for sailing in Sailing.all if sailing.level == level {
            <div class="sailing">
              <Choice sailing={sailing} on.pick={pick(sailing)}/>
              if saves.flight_on(sailing) is some(flight) {
                <button
                  class="ghost small"
                  aria-label="Open best flight: {sailing.title}"
                  aria-haspopup="dialog"
                  on.click={@on_show = (sailing, flight)}
                >
                  <Icon name={icons.images}/>
                  "Open best flight"
                </button>
              }
            </div>
          }
        </div>
      }
    </dialog.Dialog>
  }
  if @on_show is some((sailing, flight)) {
    <KeptFlight
      sailing={sailing}
      flight={flight}
      on.use={use_plan(sailing, flight)}
      on.close={@on_show = none}
    />
  }
}

table level_note(level: Level) -> Str {
  :gentle => "Wide rings, and three years awake"
  :brisk  => "Smaller rings, and two years awake"
  :wild   => "Tight rings, where the piano helps"
}

view Choice(sailing: Sailing, on.pick) {
  live best = saves.best_on(sailing)

  <button
    class="choice"
    class.perfect={@best == passenger_count}
    aria-label={sailing.title}
    aria-describedby="best-{sailing.name} marks-{sailing.name}"
    aria-current={if sailing == game.sailing { "true" }}
    on.click={on.pick()}
  >
    <span>"{sailing.number()}. {sailing.title}"</span>
    <small id="best-{sailing.name}">
      if @best is some(best) { "Best: {best} of 5" } else { "Not flown" }
    </small>
    <span id="marks-{sailing.name}">
      if saves.flight_on(sailing) is some(flight) { <Marks flight={flight}/> }
    </span>
  </button>
}
