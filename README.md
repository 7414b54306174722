# Wake Me at Saturn

A puzzle in a web page. Five passengers are asleep on a ship with no engine, and each has an alarm set for a different year. Fling the ship past moving planets so that it reaches each passenger's world while they're awake. The trip ends with a timeline and their postcards.

    stet run --watch    # serves it at http://127.0.0.1:8080
    stet test           # needs Chromium
    stet prove

It's written in Stet, whose pages are experimental, and needs Node 22.15 or later to build. It has only been tried in Chromium.

## How to play

- **Aim** with the dials for date, direction and speed, or drag the route itself. The route takes a passenger's color for their waking years, and a bead marks their nearest approach. Get each bead into its ring, starting with the one that glows.
- **Look ahead** on the strip of years, to see the worlds move.
- **Correct the course** once, by throwing the piano overboard. Plan that in the dock, or decide in flight.
- **Launch,** and read the mail. If you're stuck, three hints give away the recorded flight, a dial at a time, and "Put my plan back" returns to your own.
- **Experiment.** Undo and Redo work in the dock and while the ship is paused, on Ctrl+Z and Ctrl+Shift+Z (Cmd on a Mac).

There are twelve voyages. The browser keeps your plan, your hints and your best flight for each, and the list of voyages opens that flight's postcards again. `?` shows the help and the keys.

## The rules, and how they're kept

The proofs are about the game's rules and state. These limits apply to all of them:

- **The page is only tested.** That means that each button, key and drag does the right thing, and that the chart, the lists and the words show the right answer.
- **Saving and reading back are only tested.**
- **The physics is only tested:** gravity, the strength and direction of a push, the distance to a world, and how near the sun brings a tow. The proofs take those figures as given.
- **Stet's proofs about a page's state are experimental.** Some are made for each function in current.stet, so a function that's added there needs the same claims.

### The flight

| Rule | What's proved | What isn't |
|-|-|-|
| A passenger leaves only during a close pass of their own world, within their waking years. | All of it, and that they leave at their first chance. | |
| A passenger leaves only once. | All of it. Nothing later in the trip undoes or moves a leaving. | |
| Alarms are set from a recorded flight that serves all five. | A voyage is checked each time that it's made, and refused unless that flight serves everyone. Its alarms are in five different years, after the last launch date. | That all twelve pass the check, and that each alarm is centered on its flyby, is tested. |
| The preview uses the real flight calculation. | The preview and the flight are one route, worked out from the current plan. Launch, Pause, Resume and Skip to end don't change it. | |
| Those who are shown as on course get there. | If the route isn't changed, just those passengers are delivered. Everyone who wakes has a bead at their nearest approach while awake, and it's inside the ring just when they're on course. | |
| There's one small correction. | After the launch, the ship gets at most one push, on its date, with a dial that stops at 1.5 km/s. It can't change the route already flown, and is final once it's made. One with no speed isn't spent. | |
| Changing the launch never changes the correction. | Aiming gives the launch that was asked for, and leaves the correction alone. The date stops at the week before the correction. | A hint or Start over replaces the whole plan, and so removes the correction. |
| The glow and the advice skip a bead that's behind the ship. | They're for the first passenger who'll miss their stop, and whose bead isn't in an earlier week. If there's none, anyone whom the advice names is awake and will miss, and a correction can still be made or changed. | |
| The advice never says that there's nobody left to steer for while a correction could deliver someone. | When it says so, no correction at all delivers anyone who isn't already on course. | A route that falls into the sun gets other advice first, which is tested. |
| The chart's labels keep clear of one another. | A dated label is placed only where a check finds it clear of the others. | The check itself is tested, and so is that every label finds room. The names of moving worlds, in flight or while looking ahead, aren't checked, and can overlap. |
| While the page is open, a trip starts over only by going back to the dock or choosing a voyage. | Nothing else undoes what has happened on a trip. | Which controls do those two things is tested (see below). "Use this plan" is one. |

### Getting a plan back

| Rule | What's proved | What isn't |
|-|-|-|
| Undo gives exactly the plan from before the step, on that voyage, and Redo exactly the one after. | Undo gives the plan from before the latest step, and a second Undo goes on to the step before. Redo reverses any Undo. No change is no step, and a new step clears Redo. Choosing a voyage puts away the old one's steps, and brings out its own. | Where a step begins and ends, such as a drag or a held key, is tested. So is how many are kept. |
| In flight, Undo and Redo work only while paused, and can't change what has happened. | Neither runs while the ship moves, or at the ending. Each gives a whole plan and keeps the date. It does nothing if the plan has a correction dated today or earlier, or would get one. A launch starts with no steps, and pressing Pause or Resume loses none. | That the steps survive while the ship moves, from one pause to the next, is tested. So is that the ship stays paused. |
| One Undo in the dock takes back all that a flight changed in the plan. | The dock remembers the plan that was launched, and nothing in flight touches the dock's steps. | That the flight then counts as just one step is tested. |
| "Put my plan back" gives exactly the plan that the player had, on that voyage, and never touches a trip that's under way. | It works only in the dock, and gives the plan that a hint or Start over replaced, or the first if there were several in a row. The offer ends when it's used, when the player changes the plan, and on Undo, Redo or choosing a voyage. | That the offer outlasts a flight is tested. |

### The ending and the album

| Rule | What's proved | What isn't |
|-|-|-|
| There's a postcard from everyone who woke, and from nobody else. | All of it. Each has its passenger's name, and a date when they were awake on the trip. It's from their own world just if they left there. Otherwise it's from the nearest world, if that's another passenger's and within 4 AU, or else from Nowhere, and it has the passenger list's figure for the miss. | Working out that figure is tested. So is that the five worlds have different names. |
| The timeline tells what happened. | It's in order, with the real dates. The launch, the piano, the tow, and each waking, leaving and dozing off are told once if they happen, and otherwise not at all. Nothing follows the tow. Each flyby is a real close pass, and no close pass is left out. | That a flyby is told once, at its nearest, and with the right gain in speed is tested. |
| The album shows just what that flight gave. | Flying the kept plan again gives the same trip, and so the same score, postcards and timeline. The piano counts as kept just when the timeline has no throw. | That the flight is shown on its own voyage, and whether it had hints, is tested. |
| A best is never replaced by a worse flight. | Recording a finished flight never loses or worsens any voyage's best. It's kept just if it has at least the best score, and beats any kept flight: by deliveries, then hints, then the piano. | That other saves, such as a plan's, leave the bests alone is tested. So is that the newest save is used, from any tab. |
| A saved best stays until a better one replaces it, whatever another window is doing. | When two saves are put together, no score goes down, and a flight gives way only to a better one or a higher score, or to an earlier one that ties. The compiler checks that a flight's ending doesn't use the save that has the plans. | That each best gets a key of its own, and that all of them are read, is tested against every kind of save in a second window. |

### Only tested

Nothing else is proved:

- **The twelve voyages** are pinned by name: their recorded launches, alarms and leavings, and where two flights end on each. A saved plan and best result are read back on each in the browser. Players' saves depend on these, so a voyage that changes needs a new name.
- **That no control or key takes a trip back,** so that the date goes back, or a passenger or the piano returns. current.tests presses every button and slider, each unshifted letter, digit and punctuation key, Escape, the arrows and other moving and deleting keys, and every shortcut in the help. It does that after the first stop of one voyage: in flight, paused, while correcting, in each dialog, on the report and back in the dock. It also tries the pointer on the chart. New controls and shortcuts are found without being listed. It would miss an edit that needs a longer run of presses, a delay, a later stop or another voyage, a combination of keys that isn't in the help, or a click on something that isn't a control.
- **The physics,** against Kepler's ellipse and a slower, more exact method.
- **Dragging,** including that each gentle voyage can be won by dragging the beads in turn.
- **Undo and Redo in flight,** against a list of steps, on four long runs of presses, pauses and launches.
- **Saving,** against a model of two tabs. The compiler checks that only one task saves a plan.
- **That one unreadable plan, result or kept flight costs no other,** on drawn saves of all twelve voyages, and with two tabs or a full storage. Damage that leaves another valid number can't be noticed, and in a kept plan it would show another flight.
- **That scrolling turns no dial,** with swipes of six shapes on every dial, in the dock and in a pause. A tap that stops a gliding page has no test.
- **That a double press changes nothing more than a single one,** by finger and by mouse, on a list of the buttons that change the screen.
- **That no button covers a ring or a bead,** for each voyage's opening aim and recorded launch, at twelve sizes of window.
- **The page:** its figures, lists and postcards, sample pixels of the chart, interrupted gestures, and small screens.
- **Not tested:** what the chimes sound like, and most of the decoration.

## Undo and Redo

- One step is a whole drag of the route or a slider, or one press of a button or key. A key that's held down on a dial is one press, and whatever is pressed in the middle of a drag is part of that drag.
- Anything that leaves the plan as it was is no step, and keeps Redo. A new step clears Redo.
- Each voyage keeps its last 1,000 steps in the dock, in that tab, until a reload.
- They work in the dock and while the ship is paused, and never while it's moving, at the ending or behind a dialog. They save the plan, and end the offer of "Put my plan back". Hints stay given.
- In the middle of a drag, Undo takes back the drag so far, and lets go of the route.
- A plan that another tab saved, and that's loaded on coming back to a voyage, is no step. Undo and Redo still give the plans from before and after this tab's own steps.

In flight:

- Each launch starts with no steps, and keeps all that are made in any of its pauses. They don't reach the dock's. The ship stays paused on the same date.
- **They can't change what has happened.** Once the piano is thrown, both are disabled. Each is also disabled if the plan that it would give has a correction dated today or earlier, even one with no speed. It doesn't skip that step or move its date, so the steps beyond it are out of reach too.
- Pausing and resuming are no steps, and keep Redo, even when a correction with no speed is dropped. The step that made that correction stays, so undoing it may leave the plan as it is. Resuming in the middle of a drag ends that step.
- Back in the dock, all that the flight changed in the plan is one step. If it was all undone, there's no step, and the dock keeps its Redo. A correction with no speed that the launch itself dropped counts as the flight's change, which only the dock's Undo takes back.

## Swipes and double taps

- **A swipe from a dial's slider is judged by its first 16 pixels.** If those go more sideways than up or down, it drags the slider, wherever it goes next. Otherwise it scrolls, and changes nothing. A tap sets the slider as the finger lifts. A finger that lands while the page is scrolling sets nothing.
- **A double tap or click is a second press within half a second and 30 pixels of where the first ended.** Its second half is ignored, unless it's on the same control as the first. So quick presses of a step button, Undo or Redo each count. The hint button is the exception, since each hint turns another dial: a double press takes just one. Keys are never ignored.

## The album

- Each voyage keeps its best finished flight. A towed flight is finished, and an abandoned one isn't.
- More delivered is better, then no hints, and then keeping the piano. On a full tie, the earlier flight stays.
- A flight had hints if any was taken on that voyage before its launch, in any tab. It kept the piano if that was never thrown, even if a throw was planned for after the tow.
- Looking at a kept flight changes nothing. "Use this plan" goes to that voyage's dock, which abandons any flight, and sets the plan as one step.
- A best from before the album keeps its score, with no marks and nothing to open, until a flight equals or beats that score.
- A kept flight that can't be read, or whose saved count of deliveries isn't its voyage's best score, is dropped alone, and the score stays. If just the score can't be read, the flight gives it back. If neither can, the best before it comes back.
- Each new best is saved under a key of its own, which begins `best/`, so another window can't write over it. If two flights on one voyage tie within a few milliseconds, both may say "New best", and the earlier stays.
- A best that finds no room has a notice, and is tried again at that tab's next save.

## Reading a miss

- A "Still aboard" card says how far it missed its own world, with the passenger list's figure.
- On the chart, a world that's drawn at its bead's moment is labeled with that month and year, and the labels keep clear of one another. A world whose passenger never wakes has no bead, and so no date. The small picture of a finished route has no labels.
- The glow and the advice are for the first passenger who'll miss their stop, and whose bead isn't behind the ship. If there's none, the advice names anyone who'll miss and is still awake, so long as a correction can be made or changed. It doesn't work out whether one would reach.
- In a window that's under 1,280 pixels wide, the voyage's name and the buttons beside it have a row above the chart, and so cover none of it. In a wider one they're over its top corners, clear of the rings and beads of every opening aim and recorded launch.
- On an upright phone, the chart stays at the top of the screen, and the count is beside Launch. In a pause, Undo and Redo are beside the date and speed. The chart is a little shorter than it's wide, so that three dials fit below it, and a dial that's partly covered scrolls clear when it's turned.

## Where the brief was silent

- A close pass means being inside a world's ring. Worlds move on fixed circles, and their gravity is softened in the middle and fades out at 1.8 times the ring's radius, so that a person can aim. Nothing crashes into a world.
- Each unbroken stay in a ring is one flyby. The speed that it adds includes the world's pull on the way in and out.
- A ship that comes within 0.8 AU of the sun is towed away, which ends the trip. Anyone who hasn't woken by then sends no postcard. An alarm that's due in that very week still rings, but a piano that's due then isn't thrown.
- A passenger who misses their stop stays aboard, and goes back to sleep. Their postcard is from the wrong world if another came nearer than their own, and within 4 AU. Otherwise it's from Nowhere.
- A year has 48 weeks, and the flight is worked out a week at a time. Directions are measured from the way that the ship is already going.
- Launching, opening a dialog, Undo, Redo or putting a plan back in the middle of a drag lets go of the route where it is.
- The first aim is in the same half year as the recorded launch.
- Once a hint, "Copy that flight" or Start over has changed the plan, the dock offers "Put my plan back", and says so if a correction was removed. After several in a row, it's the plan from before the first. Hints stay given. The offer outlasts a flight. It ends when it's used, on a change of voyage or a reload, or when the plan is changed in any other way, which includes starting a correction in flight, and a drag that Escape then undoes.
- The launch date stops at the week before a planned correction, even one with no speed, and the page says so while it's there. A saved correction that isn't after its launch is put off until the week after.
- A correction with no speed is dropped when the ship goes on, and doesn't use up the piano.
- A reload in flight returns to the dock, with the same plan.
- Two tabs on one voyage each show their own plan, and the last change is kept.
- A saved plan, best result, count of hints or setting that can't be read is dropped, and everything else is kept. That includes a best outside 0 to 5, and a chosen voyage that isn't in the timetable. Text that's cut short, or isn't a save, gives a fresh start, apart from the bests that have keys of their own. Either way there's a notice, once a visit, which stays until it's dismissed. Opening the page saves nothing, and the next save of a plan, a hint or a setting first keeps the damaged text under `progress.unread`, or a best's under `unread/` and its key.
- A plan or result under a voyage's name that the page doesn't know is kept, with no notice. If just the word "correction" is garbled, there's a notice, and the plan keeps its launch.

## Known limits

- Plans, hints and settings share one key. If the player changes them in two windows within a few milliseconds, one change can be lost.
- An older version of the page doesn't show the bests under `best/`, though it leaves them alone. One from before the album drops the hints and the older kept flights, though not their scores.
- While the storage is full, the notice of a failed save can cover Launch, and its Dismiss button is faint. A hint or a plan that couldn't be saved is lost if another tab saves first, and a best if its tab is closed.
- On a route that falls into the sun, the advice says "Aim wider" even when nothing can be aimed.
- A tow ends in silence, and so does the last passenger's dozing off.
- Opening the help doesn't let go of a slider that's being dragged.
- At 320 pixels wide, most voyages make the page a little too wide. In light high-contrast colors, the sound and help buttons are hard to see.

## The code

It's all in site/src.

- rules/ has the flight, the passengers and the proofs, and knows nothing of the page. Start with route.stet, passenger.stet and trip.stet. charting.stet invents a system around a flight, and timetable.stet has the twelve seeds.
- story/ has the cast, their words and the postcards' claims, and art/ draws on the canvas.
- current.stet holds the trip, the dock's steps and the flight's, progress.stet what's saved, with the new bests in ledger.stet, and game.stet the rest of the state. history.stet decides where a step ends, and presses.stet what's a double tap. The files beside them are the views and the input.

The page uses Stet's look, icons, dialog, tabs and shortcuts, extra/undo, and toasts for a damaged save and an unsaved best. It leaves out extra/zoomable and extra/gestures, since a drag here moves the route and the camera moves itself. The news isn't in toasts, since it runs on the ship's clock and has to stop with it, and nor is "Put my plan back", which has to hide for a flight and then return. It leaves out extra/data_table, since the passengers and the timeline are short lists in a fixed order.
