// The choice of voyage.
import icons { Icon }
import widgets/dialog
import ./album { KeptFlight, Marks }
import ./game
import ./input/dialogs
import ./rules/charting { Level }
import ./rules/flight { Flight }
import ./rules/timetable { Sailing }
import ./rules/voyage { passenger_count }
import ./saves

pub view Picker() {
  live list = dialogs.opener()

  // It's a copy, so it stays as it is if another tab beats it meanwhile.
  var on_show: (Sailing, Flight)? = none

  fn pick(sailing: Sailing) {
    if sailing != game.sailing { game.choose(sailing) }
    @list.close()
  }

  fn use_plan(sailing: Sailing, flight: Flight) {
    game.use_plan(sailing, flight.plan)
    @on_show = none
    @list.close()
  }

  <button class="ghost current" aria-haspopup="dialog" on.click={@list.open()}>
    <small>"Voyage {game.sailing.number()} "</small>
    "{game.sailing.title}"
    <Icon name={icons.chevron_down}/>
  </button>
  if @list.is_open {
    <dialog.Dialog class="voyages" aria-label="Voyages" on.close={@list.close()}>
      <header>
        <h2>"Voyages"</h2>
        <button class="ghost icon" aria-label="Close" on.click={@list.close()}>
          <Icon name={icons.x}/>
        </button>
      </header>
      for level in Level.all {
        <h3>"{level.label} "<small>{level_note(level)}</small></h3>
        <div class="sailings">
          for sailing in Sailing.all if sailing.level == level {
            <div class="sailing">
              <Choice sailing={sailing} on.pick={pick(sailing)}/>
              if saves.flight_on(sailing) is some(flight) {
                <button
                  class="ghost small"
                  aria-label="Open best flight: {sailing.title}"
                  aria-haspopup="dialog"
                  on.click={@on_show = (sailing, flight)}
                >
                  <Icon name={icons.images}/>
                  "Open best flight"
                </button>
              }
            </div>
          }
        </div>
      }
    </dialog.Dialog>
  }
  if @on_show is some((sailing, flight)) {
    <KeptFlight
      sailing={sailing}
      flight={flight}
      on.use={use_plan(sailing, flight)}
      on.close={@on_show = none}
    />
  }
}

table level_note(level: Level) -> Str {
  :gentle => "Wide rings, and three years awake"
  :brisk  => "Smaller rings, and two years awake"
  :wild   => "Tight rings, where the piano helps"
}

view Choice(sailing: Sailing, on.pick) {
  live best = saves.best_on(sailing)

  <button
    class="choice"
    class.perfect={@best == passenger_count}
    aria-label={sailing.title}
    aria-describedby="best-{sailing.name} marks-{sailing.name}"
    aria-current={if sailing == game.sailing { "true" }}
    on.click={on.pick()}
  >
    <span>"{sailing.number()}. {sailing.title}"</span>
    <small id="best-{sailing.name}">
      if @best is some(best) { "Best: {best} of {passenger_count}" } else { "Not flown" }
    </small>
    <span id="marks-{sailing.name}">
      if saves.flight_on(sailing) is some(flight) { <Marks flight={flight}/> }
    </span>
  </button>
}
