# Reviews

## 9 Jan 2027, of 0306c67

There are three small bugs. I found no wrong delivery, count, postcard or score, and no panic.

Q is The Night Mail with a launch on 22 Jan 2303, 29.7° left, at 5.00 km/s. P is Q with a correction on 15 Apr 2303, straight ahead, of 0.17 km/s.

### What I tried

All of it was on the built page, in Chromium, with mouse, key and emulated touch events.

- About 2,300 random moves on four voyages, at 1280 by 900 and by touch at 390 by 800: dials, held keys, drags of the route, hints, launches, pauses, Undo, Redo, changes of voyage and "Use this plan". The sliders, the save and both buttons matched a separate model of the steps. Each ending matched the count on course, and each new best read the same in the album.
- Winning all twelve voyages by their hints, and a tow before anyone wakes, with a correction still due.
- Double clicks, keys behind the help, Ctrl+Z with Caps Lock and a Russian layout, and screens from 320 to 1920 wide.
- Two tabs, an older build of the page, a reload after a hint, and storage that's full, blocked or edited.

I didn't try another browser, a real phone, the sound, or two saves within a few milliseconds.

### Bugs, worst first

**1. A double tap on "Back to dock" changes the plan, and saves it.**
- Input: at 390 by 800, open Q, launch and pause. Tap the middle of "Back to dock" twice, about 0.2 s apart.
- Right answer: the dock has Q, with 2 of 5 on course. Going back keeps the plan, and the player aimed at no dial.
- What it did: Direction became 134.2° left, with 0 of 5 on course. With a mouse at 1366 by 650, a double click made Speed 2.70 km/s. Undo gives Q back, but only until a reload.

**2. The notice of a failed save covers Launch, and its Dismiss button can hardly be seen.**
- Input: at 390 by 800, open P, fill the site's local storage, and press "Speed: one step up".
- Right answer: a notice with a button that can be read, so that the player can clear it and launch.
- What it did: "Your changes couldn't be saved on this device" covered the count and all but the bottom edge of Launch, and was still there 12 s later. "Dismiss" is cream on near white, at 1280 by 800 too. It works if it's found.

**3. The worlds' names overlap while looking ahead.**
- Input: at 390 by 800, open Counting Sheep from a fresh start, and slide Look ahead to Jan 2320.
- Right answer: both names can be read. README.md says that the chart's labels keep clear of one another.
- What it did: "Ember" is drawn over the second half of "Verdigris". On The Milk Run, Damson and Ember overlap in Jul 2312.

### For the owner to decide

1. **Should a past correction with no speed block Undo and Redo?** README.md says that it does. But "Correct the course" always makes one for the next week, so the block comes a moment after any Resume, with the piano still aboard. The ticket asks for steps "from earlier pauses", and that resuming keep Redo.
   - Open Q, launch and pause. Press "Correct the course", and set 1 Jan 2316 and 0.10 km/s. Undo three times, resume, and pause two months on. Redo is disabled, and that correction can't be brought back.
   - Set the same correction, resume, and pause in 2305. Undo goes back to 0.00 km/s and is then disabled, so the flight can't be all undone. "Back to dock" then counts a step, and clears the dock's Redo.
   - Open Q with that correction, launch and pause. Press "Keep the piano", "Correct the course" and "Keep the piano". Resume, and pause in 2305. Undo is disabled, though 2316 is eleven years off.
2. **Should a swipe to scroll turn a dial?** At 390 by 800, with P, a swipe straight up from the right of the Direction slider scrolled the page, and saved 95.9° right: 5 of 5 became 0 of 5. That's how Chromium's sliders behave, and Undo takes it back, but sliders fill much of the room for scrolling.
3. **Should a replaced plan outlast a reload?** Open P, take one hint and reload. The plan is Q, and neither Undo nor "Put my plan back" can give the winning correction back. README.md says that both end at a reload.
4. **Does a rollback matter?** With a kept flight and a hint saved, I opened the build from before the album (ede2c08) and turned a dial. The save lost the album and the hints, and kept the score, as README.md warns. An old tab that was already open lost nothing: it refused to save, and said so.
5. **Should the album check a kept flight against its score?** With a kept P's nudge edited to 0.77 km/s in the save, the list says "Best: 5 of 5" and opens a flight of 1 of 5, with no notice. README.md names this gap, and it takes damage that leaves a valid number.

### What's called proved

In a scratch copy, I made four slips at once, and `stet prove` still proved all 172 claims. None of them is in the program. They wiped a flight's steps whenever the ship moved, wiped the album and the scores whenever a plan was saved, let labels overlap sideways, and halved the distance for a tow. So no claim covers those rules in full. Nor does one cover the names in bug 3.

## 9 Jan 2027, second review, of a34090b

There are three more bugs, and the first loses a best flight. I found no wrong delivery, count or postcard, and no panic. The code hasn't changed since the review above, so its bugs and questions stand. P is the same plan as there.

### What I tried

All of it was on the built page, in Chromium, with mouse, key and emulated touch events.

- 480 flights on all twelve voyages, against a separate model of the flight. They included the dials' ends, corrections in the first and last week, and 45 tows. Every miss in the passenger list, every postcard's world and date, and the dated events of every timeline matched. I didn't check the flybys' gains in speed.
- Whether the advice is true, by searching that model for corrections that it overlooks.
- Two windows that save at once, a save that fails and later works, and the browser's Back button in flight.
- Pressing each bead of the recorded flights without moving, wild drags with a resize and Escape, and swipes on Look ahead and a slider.
- The keyboard's focus, which notes the chimes play, phones on their side, high contrast, 1,005 steps of Undo, and memory over 64 flights.

I didn't try another browser, a real phone or a screen reader, and I didn't listen to the sound.

### Bugs, worst first

**1. A new best is lost, with no notice, if a dial is being dragged in another window.**
- Input: open two windows side by side. In the first, launch P and let it fly. In the second, choose Forty Winks, and keep dragging Direction to and fro while the first flight ends. Reload the first, and open the list of voyages.
- Right answer: The Night Mail has "Best: 5 of 5", and its flight is in the album. The ending said "New best", and the other window changed only another voyage's plan.
- What it did: The Night Mail said "Not flown", in 15 of 20 tries. With the second window idle, 10 of 10 bests were kept. README.md names a gap for two saves "within a few milliseconds", but one player with one mouse meets it more often than not during a drag.

**2. The advice says "There's nobody left to steer for" when the trip can still be won.**
- Input: on The Long Lie-In, launch on 8 Oct 2302, 8.4° right, at 4.21 km/s, with no correction. Pause at the start of Sep 2322.
- Right answer: advice that doesn't give up on Brother Anselm. He's awake until the end of 2323, 0.11 AU off, and the piano is aboard. A correction on 8 Sep 2322, 30.0° right, of 1.50 km/s delivers him, and the trip ends with 5 of 5. README.md has the advice skip a bead that's behind the ship, but that doesn't make this sentence true.
- What it did: it said "There's nobody left to steer for.", both before and after "Correct the course". The model finds such cases on Forty Winks, Snooze Button and The Sleepwalker too.

**3. On a phone that's on its side, the voyage's name covers a world and its bead.**
- Input: at 844 by 390, on Counting Sheep, set the recorded launch: 8 Aug 2302, 0.1° left, at 4.97 km/s. Drag Juno Vega's bead, at Saturn.
- Right answer: the bead can be seen and dragged, as the help says.
- What it did: "Counting Sheep" is written across Saturn and the bead. The drag did nothing, and a tap opened the list of voyages. At that size, the same button covers a bead of the recorded or the opening aim on seven voyages, and at 915 by 412 on four. It covers none at 1024 by 700, 1280 by 800 or 1366 by 650.

### For the owner to decide

1. **Should a best that couldn't be saved be kept until it can?** Fill the site's storage, take three hints on The Night Mail, fly to the end, and free the storage. The same tab's next save then keeps everything. But if another tab saves first, even just the sound setting, the best and the hints are gone for good.
2. **Should the advice say "Aim wider" when nothing can be aimed?** On The Night Mail, launch on 1 Jan 2301, straight back, at 9.00 km/s, with a correction of 0.01 km/s on 8 Jan 2301. Pause in Feb 2301. The piano has gone, and the advice is "This route falls into the sun. Aim wider of it."
3. **Should a tow make a sound?** It has a tune, but that launch with no correction ends in silence. So does the last passenger's dozing off on the opening aim, though the others' is heard.
4. **Should opening the help let go of a slider, as it does of the route?** With P, hold Direction and press `?`. Moving the mouse behind the help went on turning the dial, from 7.4° to 89.4° right.
5. **Do the narrowest phones and high contrast matter?** At 320 wide, ten of the twelve voyages make the page up to 32 pixels too wide, which cuts off the help button and the chart's edge. At 360, all fit. With light high-contrast colors, the sound and help buttons are black on the dark chart.
