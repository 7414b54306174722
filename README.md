# Wake Me at Saturn

A puzzle in a web page. Five passengers are asleep on a ship with no engine, and each has an alarm set for a different year. Fling the ship past moving planets so that it reaches each passenger's world while they're awake. The trip ends with a timeline and their postcards.

    stet run --watch    # serves it at http://127.0.0.1:8080
    stet test           # needs Chromium
    stet prove

It's written in Stet, whose pages are experimental, and needs Node 22.15 or later to build. It has only been tried in Chromium.

## How to play

- **Aim** with the dials for date, direction and speed, or drag the route itself. The route takes a passenger's color for their waking years, and a bead marks their nearest approach. Get each bead into its ring, starting with the one that glows.
- **Look ahead** on the strip of years, to see the worlds move.
- **Correct the course** once, by throwing the piano overboard. Plan that in the dock, or decide in flight.
- **Launch,** and read the mail. If you're stuck, three hints give away the recorded flight, a dial at a time, and "Put my plan back" returns to your own.
- **Experiment.** Undo and Redo work in the dock and while the ship is paused, on Ctrl+Z and Ctrl+Shift+Z (Cmd on a Mac).

There are twelve voyages. The browser keeps your plan, your hints and your best flight for each, and the list of voyages opens that flight's postcards again. `?` shows the help and the keys.

## The rules, and how they're kept

| Rule | What's proved | Where the proof stops |
|-|-|-|
| A passenger leaves only during a close pass of their own world, within their waking years. | That, and that they leave at their first chance. | The distance from the ship to a world is only tested. Every claim about rings, beads and wrong worlds relies on it. |
| A passenger leaves only once. | The logbook has one leaving for each passenger who's served, and none for the rest. Nothing that's done later in a trip undoes or moves a leaving. | See the last row. |
| Alarms are set from a recorded flight that serves all five. | No voyage can exist unless that flight serves everyone, and the alarms are in five different years after the last launch date. | That holds because it's checked each time that a voyage is made. That all twelve pass, and that each alarm is centered on its flyby, is tested. |
| The preview uses the real flight calculation. | A trip has one route, which is always the flight for its current plan. Only aiming and correcting change it, so Launch, Pause, Resume and Skip to end don't. | That the canvas draws that route is tested. |
| Those who are shown as on course get there. | Unless the route is changed, a finished trip has delivered just those passengers, in the same weeks, and the two counts agree. Everyone who wakes has a bead, at their nearest approach while awake. It's inside the ring just when they're on course. | That the list, the heading and the chart show those answers is tested. |
| There's one small correction. | A plan has room for one, with a dial that stops at 1.5 km/s. After the launch, the ship gets that one push, in its week, and otherwise only coasts. It can't change the route that has been flown, can't be taken back or replaced once it's made, and isn't spent if it has no speed. | That a push is as hard as its dial says, and goes that way, is tested, for every setting of the correction's dials. The prover can't follow sines. Coasting is only tested too. |
| Changing the launch never changes the correction. | Only correcting changes a trip's correction, apart from dropping one with no speed once the ship is away. Aiming gives just the launch that was asked for, except that its date stops at the week before the correction. | That the dials and a drag of the launch ask for no other correction is tested. So are the slider's end and the note there. |
| "Put my plan back" gives exactly the plan that the player had, on that voyage, and never touches a trip that's under way. | The plan that's kept is the one from before the first replacement. Putting it back in the dock gives just that plan and ends the offer, and does nothing to a ship that's away. Choosing a voyage ends the offer, and so does aiming or correcting if it changes the plan. | That the buttons call those functions, that a flight leaves the offer alone, that it shows only in the dock, and that the plan is then saved are tested. |
| Undo gives exactly the plan from before the step, on that voyage, and Redo exactly the one after. | Undo sets the plan from before the latest step, a second Undo goes on to the step before, and Redo puts back all that any Undo took. No change is no step, and a new step clears Redo. Both end the offer. In flight, each gives that whole plan, on the same date, if its launch is the ship's and neither plan has a correction dated today or earlier, and otherwise does nothing. Neither runs while the ship is moving or at the ending. A launch starts with no steps. Pausing and resuming only end a step that's under way, and don't change where Undo and Redo go. Choosing a voyage puts the steps away under their own voyage, and brings out the chosen one's. | Where a step begins and ends (a drag, a held key, "Use this plan") is only tested. So are the buttons, the keys, dialogs, saving, how many steps are kept, and that the ship stays paused. |
| One Undo in the dock takes back all that a flight changed in the plan. | At the launch, the dock's next step starts from the plan that's launched. Nothing that's done in flight, including Undo, Redo and going back to the dock, touches the dock's steps. So by the row above, it's one step, or none if the plan is as it was. | That's a claim on each function in current.stet, and one that's added needs it too. The whole round trip is tested, against a model. |
| The album shows just what that flight gave. | Flying a kept plan again gives the very same trip, and so the same score, postcards and timeline. That leaves out a trip that ends with a correction of no speed, which is dropped whenever the ship goes on. The piano counts as kept just when the timeline has no throw. | That the flight is saved, read back and shown on its own voyage is tested. So is whether it had hints. |
| A best is never replaced by a worse flight. | A flight goes into a save's album just if it's at least that voyage's score, and beats any flight that's kept: by deliveries, then hints, then the piano. No voyage loses its score or its flight by that, or gets a worse one. | That it's judged against the newest save, from whichever tab, is tested. A browser has no lock on its storage, so two tabs that save within a few milliseconds can lose one change. A tab that still runs the page from before the album drops the kept flights and hints when it saves, though not the scores. |
| There's a postcard from everyone who woke, and from nobody else. | Each is signed by its passenger, and dated in their waking years and within the trip. It's from their own world just if they left there, with that date. A wrong world is another passenger's, and was the nearest and within 4 AU. It's from Nowhere only if there was no such world. Just the cards of those who are still aboard have a miss, and it's the passenger list's. | That the five worlds have different names is tested, for all twelve voyages. So are the letters' words, the sum that gives a miss, and the cards on the page. |
| The glow and the advice skip a bead that's behind the ship. | They're for the first passenger who'll miss their stop and has no bead in an earlier week. | That the chart and the words show that passenger is tested. |
| The chart's labels keep clear of one another. | Each label's box is clear of all that were placed before it. | That every label finds room is tested, on drawn plans for all twelve voyages at three sizes. One that found none would be left out. The words and their drawing are tested too. |
| The timeline tells what happened. | It's in order, and each event has its real date. A passenger wakes once at most, and before they step off or doze off, and nobody does both. The launch is there once, and so are the piano and the tow if they happen. Nothing comes after the tow of a ship that was launched. Each flyby is a real close pass, and no close pass is left out. | That none is told twice, that it's dated at its nearest, the speed that it adds, and the wording are tested. |
| While the page is open, a trip starts over only by going back to the dock or choosing a voyage. | Only current.stet can change the trip, and its other functions undo nothing that has happened. The compiler refuses a handler or a task that makes a new trip in any other way, except that the album's view makes one to look at. | Any handler may call those two, as "Use this plan" does. A function that's added to current.stet needs the same claim as the others there, or it could put back a copy of an earlier trip. Only a test looks for that (see below). Stet's claims about a page's vars are experimental. |

Everything else is only tested, if that:

- **The twelve voyages** are pinned by name: their recorded launches, alarms and leavings, and where two flights end on each. A saved plan and best result are read back on each in the browser. Players' saves depend on these, so a voyage that changes needs a new name.
- **That no control or key takes a trip back,** so that the date goes back, or a passenger or the piano returns. current.tests presses every button and slider, each unshifted letter, digit and punctuation key, Escape, the arrows and other moving and deleting keys, and every shortcut in the help. It does that after the first stop of one voyage: in flight, paused, while correcting, in each dialog, on the report and back in the dock. It also tries the pointer on the chart. New controls and shortcuts are found without being listed. It would miss an edit that needs a longer run of presses, a delay, a later stop or another voyage, a combination of keys that isn't in the help, or a click on something that isn't a control.
- **The physics,** against Kepler's ellipse and a slower, more exact method.
- **Dragging,** including that each gentle voyage can be won by dragging the beads in turn.
- **Undo and Redo in flight,** against a list of steps, on four long runs of presses, pauses and launches.
- **Saving,** against a model of two tabs. The compiler checks that only one task saves a plan.
- **That one unreadable plan, result or kept flight costs no other,** on drawn saves of all twelve voyages, and with two tabs or a full storage. Damage that leaves another valid number can't be noticed, and in a kept plan it would show another flight.
- **The page:** its figures, lists and postcards, sample pixels of the chart, interrupted gestures, and small screens.
- **Not tested:** what the chimes sound like, and most of the decoration.

## Undo and Redo

- One step is a whole drag of the route or a slider, or one press of a button or key. A key that's held down on a dial is one press, and whatever is pressed in the middle of a drag is part of that drag.
- Anything that leaves the plan as it was is no step, and keeps Redo. A new step clears Redo.
- Each voyage keeps its last 1,000 steps in the dock, in that tab, until a reload.
- They work in the dock and while the ship is paused, and never while it's moving, at the ending or behind a dialog. They save the plan, and end the offer of "Put my plan back". Hints stay given.
- In the middle of a drag, Undo takes back the drag so far, and lets go of the route.
- A plan that another tab saved, and that's loaded on coming back to a voyage, is no step. Undo and Redo still give the plans from before and after this tab's own steps.

In flight:

- Each launch starts with no steps, and keeps all that are made in any of its pauses. They don't reach the dock's. The ship stays paused on the same date.
- **They can't change what has happened.** Once the piano is thrown, both are disabled. Each is also disabled if the plan that it would give has a correction dated today or earlier, even one with no speed. It doesn't skip that step or move its date, so the steps beyond it are out of reach too.
- Pausing and resuming are no steps, and keep Redo, even when a correction with no speed is dropped. The step that made that correction stays, so undoing it may leave the plan as it is. Resuming in the middle of a drag ends that step.
- Back in the dock, all that the flight changed in the plan is one step. If it was all undone, there's no step, and the dock keeps its Redo. A correction with no speed that the launch itself dropped counts as the flight's change, which only the dock's Undo takes back.

## The album

- Each voyage keeps its best finished flight. A towed flight is finished, and an abandoned one isn't.
- More delivered is better, then no hints, and then keeping the piano. On a full tie, the earlier flight stays.
- A flight had hints if any was taken on that voyage before its launch, in any tab. It kept the piano if that was never thrown, even if a throw was planned for after the tow.
- Looking at a kept flight changes nothing. "Use this plan" goes to that voyage's dock, which abandons any flight, and sets the plan as one step.
- A best from before the album keeps its score, with no marks and nothing to open, until a flight equals or beats that score.
- A kept flight that can't be read, or whose saved count of deliveries isn't its voyage's best score, is dropped alone, and the score stays. If just the score can't be read, the flight gives it back.

## Reading a miss

- A "Still aboard" card says how far it missed its own world, with the passenger list's figure.
- On the chart, a world that's drawn at its bead's moment is labeled with that month and year, and the labels keep clear of one another. A world whose passenger never wakes has no bead, and so no date. The small picture of a finished route has no labels.
- The glow and the advice are for the first passenger who'll miss their stop, and whose bead isn't behind the ship.
- On an upright phone, the chart stays at the top of the screen, and the count is beside Launch. In a pause, Undo and Redo are beside the date and speed. The chart is a little shorter than it's wide, so that three dials fit below it, and a dial that's partly covered scrolls clear when it's turned.

## Where the brief was silent

- A close pass means being inside a world's ring. Worlds move on fixed circles, and their gravity is softened in the middle and fades out at 1.8 times the ring's radius, so that a person can aim. Nothing crashes into a world.
- Each unbroken stay in a ring is one flyby. The speed that it adds includes the world's pull on the way in and out.
- A ship that comes within 0.8 AU of the sun is towed away, which ends the trip. Anyone who hasn't woken by then sends no postcard. An alarm that's due in that very week still rings, but a piano that's due then isn't thrown.
- A passenger who misses their stop stays aboard, and goes back to sleep. Their postcard is from the wrong world if another came nearer than their own, and within 4 AU. Otherwise it's from Nowhere.
- A year has 48 weeks, and the flight is worked out a week at a time. Directions are measured from the way that the ship is already going.
- Launching, opening a dialog, Undo, Redo or putting a plan back in the middle of a drag lets go of the route where it is.
- The first aim is in the same half year as the recorded launch.
- Once a hint, "Copy that flight" or Start over has changed the plan, the dock offers "Put my plan back", and says so if a correction was removed. After several in a row, it's the plan from before the first. Hints stay given. The offer outlasts a flight. It ends when it's used, on a change of voyage or a reload, or when the plan is changed in any other way, which includes starting a correction in flight, and a drag that Escape then undoes.
- The launch date stops at the week before a planned correction, even one with no speed, and the page says so while it's there. A saved correction that isn't after its launch is put off until the week after.
- A correction with no speed is dropped when the ship goes on, and doesn't use up the piano.
- A reload in flight returns to the dock, with the same plan.
- Two tabs on one voyage each show their own plan, and the last change is kept.
- A saved plan, best result, count of hints or setting that can't be read is dropped, and everything else is kept. That includes a best outside 0 to 5, and a chosen voyage that isn't in the timetable. Text that's cut short, or isn't a save, gives a fresh start. Either way there's a notice, once a visit, which stays until it's dismissed. Opening the page saves nothing, and the next save first keeps the damaged text under `progress.unread`.
- A plan or result under a voyage's name that the page doesn't know is kept, with no notice. If just the word "correction" is garbled, there's a notice, and the plan keeps its launch.

## The code

It's all in site/src.

- rules/ has the flight, the passengers and the proofs, and knows nothing of the page. Start with route.stet, passenger.stet and trip.stet. charting.stet invents a system around a flight, and timetable.stet has the twelve seeds.
- story/ has the cast, their words and the postcards' claims, and art/ draws on the canvas.
- current.stet holds the trip, the dock's steps and the flight's, progress.stet what's saved, and game.stet the rest of the state. history.stet decides where a step ends. The files beside them are the views and the input.

The page uses Stet's look, icons, dialog, tabs and shortcuts, extra/undo, and a toast for a damaged save. It leaves out extra/zoomable and extra/gestures, since a drag here moves the route and the camera moves itself. The news isn't in toasts, since it runs on the ship's clock and has to stop with it, and nor is "Put my plan back", which has to hide for a flight and then return. It leaves out extra/data_table, since the passengers and the timeline are short lists in a fixed order.
