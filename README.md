# Wake Me at Saturn

This is a puzzle that you play in a web page. Five passengers are asleep on a ship with no engine, and each has an alarm set for a different year. You fling the ship past moving worlds, whose gravity bends its route, and try to reach each passenger's world while they're awake. The trip ends with a timeline and their postcards. There are twelve voyages to win.

## Running it

The game is written in Stet, whose pages are experimental. Building it needs Node 22.15 or later, and the tests need Chromium.

    stet run --watch    # serves it at http://127.0.0.1:8080
    stet test
    stet prove

### A first voyage

1. Open the page. The ship is in the dock of The Night Mail, and the passenger list says "1 of 5 on course".
2. Set **Launch date** to 22 Jan 2303, **Direction** to 29.7° left and **Speed** to 5.19 km/s. Get near with each slider, and finish with its − and + buttons.
3. Look at the chart. The route takes each passenger's color for their waking years, and a bead marks the nearest that they come to their world. Every bead is now inside its world's ring, and the list says "5 of 5 on course".
4. Press **Launch**. Watch for about half a minute, or press **Skip to end**.
5. The ending says "Everyone woke at the right world." There are five postcards, and the first is Aunt Ottilie's from Verdigris, dated Nov 2304.

Press **Next voyage**, and find that one's route yourself. Start by dragging the bead that glows into its ring. Press `?` for the help and the keys.

## What's proved, and what's only tested

`stet prove` proves these rules for every input. The claims beside the code give the details.

- A passenger leaves only during a close pass of their own world, within their waking years. They leave at their first chance, and only once.
- The preview and the flight are one route. Unless the plan changes, just those who are shown as on course are delivered.
- After the launch, the ship gets at most one push, which can't change the route already flown.
- While the page is open, only going back to the dock or choosing a voyage undoes what has happened on a trip. Which controls do those two things is only tested.
- Alarms come from a recorded flight that serves all five. A voyage is checked each time that it's made, and refused otherwise. It's only tested that the twelve pass.
- There's a postcard from everyone who woke, and from nobody else. The timeline tells what happened, in order. The sizes of misses and the details of flybys are only tested.
- Undo, Redo and "Put my plan back" each give exactly the right plan. Where a step begins and ends, and that steps last while the ship moves, is only tested.
- A kept flight replays as the very same trip, and the album never trades a best for a worse one. Storing the album is only tested.
- The advice gives up only when no correction could deliver anyone more.

**The physics is only tested,** and the proofs take its figures as given. **So are saving and the page itself,** which means every button, key and drag, and all that the chart and the words show. Nothing tests what the chimes sound like, or most of the decoration. Stet's proofs about a page's state are experimental.

## The rules

### The flight

- A year has 48 weeks, and the flight is worked out a week at a time.
- Worlds move on fixed circles. Their gravity is softened in the middle and fades out at 1.8 times the ring's radius, so that a person can aim. Nothing crashes into a world.
- A close pass means being inside a world's ring, and each unbroken stay there is one flyby. The speed that it adds includes the world's pull on the way in and out.
- The five alarms are in different years, after the last launch date. Each is set so that the waking years are centered on the recorded flight's flyby.
- A passenger who misses their stop stays aboard, and goes back to sleep.
- A ship that comes within 0.8 AU of the sun is towed away, which ends the trip. An alarm that's due in that very week still rings, but a piano that's due then isn't thrown.

### Aiming and correcting

- A plan is a launch and at most one correction. Set it with the dials, or by dragging the route. Directions are measured from the way that the ship is already going.
- A voyage's first aim is in the same half year as its recorded launch.
- Sliding along the strip of years looks ahead, and shows where the worlds will be.
- The correction is made by throwing the piano overboard, which nudges the ship by up to 1.5 km/s. It can be planned in the dock or decided in flight, and it's final once it's made.
- A correction with no speed is dropped when the ship goes on, and doesn't use up the piano.
- Changing the launch never changes the correction. The launch date stops at the week before it, even if it has no speed, and the page says so while the date is there.

### Hints and Start over

- Three hints give away the recorded flight, a dial at a time. Once a hint is given, it stays given.
- A hint, "Copy that flight" and Start over each replace the whole plan, and so remove the correction.
- If that changed the plan, the dock offers "Put my plan back", and says so if a correction was removed. After several in a row, it offers the plan from before the first.
- The offer shows only in the dock, and outlasts a flight. It ends when it's used, on Undo or Redo, on a change of voyage or a reload, or when the plan is changed in any other way. That includes starting a correction in flight, and a drag that Escape then undoes.

### The chart and the advice

- Everyone who wakes has a bead, which is inside the ring just when they're on course.
- A world that's drawn at its bead's moment is labeled with that month and year. A world whose passenger never wakes has no bead, and so no date. Each of these labels is placed only where a check finds it clear of the others.
- The glow and the advice are for the first passenger who'll miss their stop, and whose bead isn't behind the ship.
- If all the misses' beads are behind the ship, the advice names anyone who'll miss and is still awake, so long as a correction can be made or changed. It doesn't work out whether one would reach. Otherwise it says that there's nobody left to steer for.
- A route that falls into the sun gets advice about that, ahead of any other.

### The ending

- Each postcard has its passenger's name, and a date when they were awake on the trip. It's from their own world just if they left there.
- Anyone else's card is from the wrong world that came nearest, if that was nearer than their own and within 4 AU. Otherwise it's from Nowhere. Either way it says "Still aboard", and how far they missed their own world, with the passenger list's figure.
- The timeline tells once of the launch, the piano, the tow, and each flyby, waking, leaving and dozing off that happens. Each has its real date, a flyby is dated at its nearest, and nothing follows the tow.
- The small picture of the finished route has no labels.

### The album

- Each voyage keeps its best finished flight, and the list of voyages opens its postcards again. A towed flight is finished, and an abandoned one isn't.
- More delivered is better, then no hints, and then keeping the piano. On a full tie, the earlier flight stays. A flight is judged against the newest save, from any tab.
- A flight had hints if any was taken on that voyage before its launch, in any tab. It kept the piano if that was never thrown, even if a throw was planned for after the tow.
- Looking at a kept flight changes nothing. "Use this plan" goes to that voyage's dock, which abandons any flight, and sets the plan as one step.
- An old save may have a best score with no flight. That has no marks and nothing to open, until a flight equals or beats the score.

### Undo and Redo

- Undo gives the whole plan from before the latest step, and Redo the one after. Both save the plan.
- They work in the dock and while the ship is paused, by their buttons or by Ctrl+Z and Ctrl+Shift+Z (Cmd on a Mac). They never work while it's moving, at the ending or behind a dialog.
- One step is a whole drag of the route or a slider, or one press of a button or key. A key that's held down on a dial is one press, and whatever is pressed in the middle of a drag is part of that drag. Undo in the middle of a drag takes back the drag so far.
- Anything that leaves the plan as it was is no step, and keeps Redo. A new step clears Redo.
- Each voyage keeps its own last 1,000 steps in the dock, in that tab, until a reload.
- A plan that another tab saved, and that's loaded on coming back to a voyage, is no step. Undo and Redo still give the plans from before and after this tab's own steps.

A flight has steps of its own:

- Each launch starts with no steps, and keeps all that are made in any of its pauses. They don't reach the dock's. Undo and Redo leave the ship paused on the same date.
- Once the piano is thrown, both are disabled. Each is also disabled if the plan that it would give has a correction dated today or earlier, even one with no speed. It doesn't skip that step or move its date, so the steps beyond it are out of reach too.
- Pausing and resuming are no steps, and keep Redo, even when a correction with no speed is dropped. The step that made that correction stays, so undoing it may leave the plan as it is. Resuming in the middle of a drag ends that step.
- Back in the dock, all that the flight changed in the plan is one step. If it was all undone, there's no step, and the dock keeps its Redo. A correction with no speed that the launch itself dropped counts as the flight's change, which only the dock's Undo takes back.

### Drags, swipes and double presses

- Escape puts back a drag of the route. Launching, opening a dialog, Undo, Redo or putting a plan back lets go of the route. Opening a dialog also pauses the ship.
- A swipe from a dial's slider is judged by its first 16 pixels. If those go more sideways than up or down, it drags the slider, wherever it goes next. Otherwise it scrolls, and changes nothing. A tap sets the slider as the finger lifts. A finger that lands while the page is scrolling sets nothing.
- A double tap or click is a second press within half a second and 30 pixels of where the first ended. Its second half is ignored, unless it's on the same control as the first. So quick presses of a step button, Undo or Redo each count. The hint button is the exception, since each hint turns another dial: a double press takes just one. Keys are never ignored.

### Small screens

- In a window that's under 1,280 pixels wide, the voyage's name and the buttons beside it have a row above the chart. In a wider one they're over its top corners, clear of the rings and beads of every opening aim and recorded launch.
- On an upright phone, the chart stays at the top of the screen, and the count is beside Launch. In a pause, Undo and Redo are beside the date and speed. The chart is a little shorter than it's wide, so that three dials fit below it, and a dial that's partly covered scrolls clear when it's turned.

### Saving

- The browser keeps the chosen voyage, the sound setting, and each voyage's plan and hints under the key `progress`. An old save has its bests there too.
- Each new best is saved under a key of its own, which begins `best/`. So it stays until a better one replaces it, whatever another window is doing.
- A best that finds no room has a notice, and is tried again at that tab's next save.
- Opening the page saves nothing. A reload in flight returns to the dock, with the same plan.
- Two tabs on one voyage each show their own plan, and the last change is kept.
- A saved correction that isn't after its launch is put off until the week after.
- A plan or result under a voyage's name that the page doesn't know is kept, with no notice.

A damaged save costs only what can't be read:

- A plan, best score, count of hints or setting that can't be read is dropped. That includes a best outside 0 to 5, and a chosen voyage that isn't in the timetable. If just the word "correction" is garbled, the plan keeps its launch.
- A kept flight that can't be read, or whose saved count of deliveries isn't its voyage's best score, is dropped alone, and the score stays. If just the score can't be read, the flight gives it back. If neither can, the best before it comes back.
- Text that's cut short, or isn't a save, gives a fresh start, apart from the bests that have keys of their own.
- Any damage has a notice, once a visit, which stays until it's dismissed. The next save of a plan, a hint or a setting first keeps the damaged text under `progress.unread`, or a best's under `unread/` and its key.

## Known limits

- The page has only been tried in Chromium, with emulated touch, and not on a real phone or with a screen reader.
- At 844 by 390, Launch is mostly below the screen until the panel is scrolled.
- At 320 pixels wide, most voyages make the page a little too wide. In light high-contrast colors, the sound and help buttons are hard to see.
- The names of moving worlds, in flight or while looking ahead, can overlap.
- On a route that falls into the sun, the advice says "Aim wider" even when nothing can be aimed.
- "Correct the course" first dates its correction for the next week. So soon after a Resume, Undo and Redo can't get past that step, though the piano is still aboard.
- Opening the help doesn't let go of a slider that's being dragged.
- A tow ends in silence, and so does the last passenger's dozing off.
- If the player changes a plan, a hint or a setting in two windows within a few milliseconds, one change can be lost. If two flights on one voyage tie within a few milliseconds, both may say "New best".
- While the storage is full, the notice of a failed save can cover Launch, and its Dismiss button is faint. A hint or a plan that couldn't be saved is lost if another tab saves first, and a best if its tab is closed.
- Damage that leaves another valid number can't be noticed. In a kept plan, it would open another flight than the one that was scored.
- An older version of the page doesn't show the bests under `best/`, though it leaves them alone. One from before the album drops the hints and any flights under `progress`, though not their scores.

## The code

It's all in site/src. Four types have names that sound alike:

- A `Sailing` is a row of the timetable: the name, title, level and seed of one of the twelve voyages. Saves go by its name.
- A `Voyage` is the puzzle that's made from that seed: the worlds, the passengers with their alarms, and the recorded launch. Playing never changes it.
- A `Trip` is one try at a voyage, from aiming to the end. It has the plan, the route that the plan gives, and how far the ship has got.
- A `Flight` is what the album keeps of a finished trip: its plan, its score and its marks. Replaying it gives the trip back.

Here's where to look:

- rules/ has the flight, the passengers, the album and most of the proofs, and knows nothing of the page. Start with route.stet, passenger.stet and trip.stet. charting.stet invents a system around a flight, and timetable.stet has the twelve seeds.
- story/ has the cast, their words and the postcards' claims, and art/ draws on the canvas.
- current.stet holds the trip and Undo's steps, and a control calls it to change the plan. Its claims are made for each function, so one that's added there needs them too.
- game.stet has the clock and what the views show of the trip. A control calls it to choose a voyage, or to launch, pause or end a trip. Undo and Redo are in history.stet, and app.stet's claims say who may call what.
- saves.stet is how the page reads and saves. In saves/, progress.stet has the stored shape, salvage.stet reads damaged text, main_save.stet and ledger.stet have the two kinds of key, and notices.stet tells the player.
- input/ has the keys, the hand that drags the route, the holds that decide where a step ends, swipes, double presses, and what a dialog does to the game.
- The other files are the views.

The page uses Stet's look, icons, dialog, tabs and shortcuts, extra/undo, and toasts for a damaged save and an unsaved best. It leaves out extra/zoomable and extra/gestures, since a drag here moves the route and the camera moves itself. The news isn't in toasts, since it runs on the ship's clock and has to stop with it, and nor is "Put my plan back", which has to hide for a flight and then return. It leaves out extra/data_table, since the passengers and the timeline are short lists in a fixed order.

### The tests

Their shared voyages and plans are in rules/samples.tests, and their shared steps on the page are in helpers.tests.

- The twelve voyages are pinned by name. Players' saves depend on them, so a voyage that changes needs a new name.
- The physics is compared with Kepler's ellipse and a slower, more exact method. Undo, the offer and saving are compared with simple models, and saving is tried with two windows, drawn damage and a full storage.
- current.tests looks for a control or a key that takes a trip back. It finds new controls and shortcuts by itself, and tries them on every screen after one voyage's first stop. It would miss a fault that needs a longer run of presses, a delay, a later stop, another voyage, a combination of keys that isn't in the help, or a click on something that isn't a control.
- A test's page can't glide, so the tap that stops a gliding page is tested only on the `Swipe` type. Try it in a browser after changing a dial's handlers.
