# Wake Me at Saturn

A puzzle in a web page. Five passengers are asleep on a ship with no engine, and each has an alarm set for a different year. Fling the ship past moving planets so that it reaches each passenger's world while they're awake. The trip ends with a timeline and their postcards.

    stet run --watch    # serves it at http://127.0.0.1:8080
    stet test           # needs Chromium
    stet prove

It's written in Stet, whose pages are experimental, and needs Node 22.15 or later to build. It has only been tried in Chromium.

## How to play

- **Aim** with the dials for date, direction and speed, or drag the route itself. The route takes a passenger's color for their waking years, and a bead marks their nearest approach. Get each bead into its ring, starting with the one that glows.
- **Look ahead** on the strip of years, to see the worlds move.
- **Correct the course** once, by throwing the piano overboard. Plan that in the dock, or decide in flight.
- **Launch,** and read the mail. If you're stuck, three hints give away the recorded flight, a dial at a time.

There are twelve voyages. The browser keeps your plan and your best result for each. `?` shows the help and the keys.

## The rules, and how they're kept

| Rule | How |
|-|-|
| A passenger leaves only during a close pass of their own world, within their waking years. They leave at their first chance. | Proved. Measuring whether the ship is inside a ring is only tested. |
| A passenger leaves only once. | Proved: the logbook behind the timeline has one leaving for each passenger who's served and none for the rest, and nothing that's done later in a trip undoes or moves a leaving. |
| Alarms are set from a recorded flight that serves all five. They're in five different years, after the last launch date. | Checked each time that a voyage is made, and it's proved that no voyage can exist without passing. That all twelve do pass, and that each alarm is centered on its flyby, is tested. |
| The preview uses the real flight calculation. | Proved: a trip has one route, which is always the flight for its current plan, and launching doesn't change it. That the canvas draws that route is tested. |
| There's one small correction. | A plan has room for one, of up to 1.5 km/s. It's proved that it can't change the route that has been flown, and can't be taken back or replaced once it's made. |

Everything else is only tested, if that:

- **The physics,** against Kepler's ellipse and a slower, more exact method.
- **Dragging,** including that each gentle voyage can be won by dragging the beads in turn.
- **The page:** its figures, lists and postcards, sample pixels of the chart, interrupted gestures, saving, and small screens.
- **Not tested:** what the chimes sound like, and most of the decoration.

## Where the brief was silent

- A close pass means being inside a world's ring. Worlds move on fixed circles, and their gravity is softened in the middle and fades out at 1.8 times the ring's radius, so that a person can aim. Nothing crashes into a world.
- A ship that comes within 0.8 AU of the sun is towed away, which ends the trip. Anyone who hasn't woken by then sends no postcard.
- A passenger who misses their stop stays aboard, and goes back to sleep. Their postcard is from the wrong world if another came nearer than their own, and within 4 AU. Otherwise it's from Nowhere.
- A year has 48 weeks, and the flight is worked out a week at a time. Directions are measured from the way that the ship is already going.
- The first aim is in the same half year as the recorded launch.
- A correction with no speed is dropped when the ship goes on, and doesn't use up the piano.

## The code

It's all in site/src.

- rules/ has the flight, the passengers and the proofs, and knows nothing of the page. Start with route.stet, passenger.stet and trip.stet. charting.stet invents a system around a flight, and timetable.stet has the twelve seeds.
- story/ has the cast and their words, and art/ draws on the canvas.
- game.stet holds the state, and the files beside it are the views and the input.

The page uses Stet's look, icons, dialog, tabs and shortcuts. It leaves out extra/zoomable and extra/gestures, since a drag here moves the route and the camera moves itself. It leaves out toasts, since the news runs on the ship's clock and has to stop with it, and extra/data_table, since the passengers and the timeline are short lists in a fixed order.
