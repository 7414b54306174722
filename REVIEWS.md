# Reviews

## 9 Jan 2027, of 0306c67

There are three small bugs. I found no wrong delivery, count, postcard or score, and no panic.

Q is The Night Mail with a launch on 22 Jan 2303, 29.7° left, at 5.00 km/s. P is Q with a correction on 15 Apr 2303, straight ahead, of 0.17 km/s.

### What I tried

All of it was on the built page, in Chromium, with mouse, key and emulated touch events.

- About 2,300 random moves on four voyages, at 1280 by 900 and by touch at 390 by 800: dials, held keys, drags of the route, hints, launches, pauses, Undo, Redo, changes of voyage and "Use this plan". The sliders, the save and both buttons matched a separate model of the steps. Each ending matched the count on course, and each new best read the same in the album.
- Winning all twelve voyages by their hints, and a tow before anyone wakes, with a correction still due.
- Double clicks, keys behind the help, Ctrl+Z with Caps Lock and a Russian layout, and screens from 320 to 1920 wide.
- Two tabs, an older build of the page, a reload after a hint, and storage that's full, blocked or edited.

I didn't try another browser, a real phone, the sound, or two saves within a few milliseconds.

### Bugs, worst first

**1. A double tap on "Back to dock" changes the plan, and saves it.**
- Input: at 390 by 800, open Q, launch and pause. Tap the middle of "Back to dock" twice, about 0.2 s apart.
- Right answer: the dock has Q, with 2 of 5 on course. Going back keeps the plan, and the player aimed at no dial.
- What it did: Direction became 134.2° left, with 0 of 5 on course. With a mouse at 1366 by 650, a double click made Speed 2.70 km/s. Undo gives Q back, but only until a reload.

**2. The notice of a failed save covers Launch, and its Dismiss button can hardly be seen.**
- Input: at 390 by 800, open P, fill the site's local storage, and press "Speed: one step up".
- Right answer: a notice with a button that can be read, so that the player can clear it and launch.
- What it did: "Your changes couldn't be saved on this device" covered the count and all but the bottom edge of Launch, and was still there 12 s later. "Dismiss" is cream on near white, at 1280 by 800 too. It works if it's found.

**3. The worlds' names overlap while looking ahead.**
- Input: at 390 by 800, open Counting Sheep from a fresh start, and slide Look ahead to Jan 2320.
- Right answer: both names can be read. README.md says that the chart's labels keep clear of one another.
- What it did: "Ember" is drawn over the second half of "Verdigris". On The Milk Run, Damson and Ember overlap in Jul 2312.

### For the owner to decide

1. **Should a past correction with no speed block Undo and Redo?** README.md says that it does. But "Correct the course" always makes one for the next week, so the block comes a moment after any Resume, with the piano still aboard. The ticket asks for steps "from earlier pauses", and that resuming keep Redo.
   - Open Q, launch and pause. Press "Correct the course", and set 1 Jan 2316 and 0.10 km/s. Undo three times, resume, and pause two months on. Redo is disabled, and that correction can't be brought back.
   - Set the same correction, resume, and pause in 2305. Undo goes back to 0.00 km/s and is then disabled, so the flight can't be all undone. "Back to dock" then counts a step, and clears the dock's Redo.
   - Open Q with that correction, launch and pause. Press "Keep the piano", "Correct the course" and "Keep the piano". Resume, and pause in 2305. Undo is disabled, though 2316 is eleven years off.
2. **Should a swipe to scroll turn a dial?** At 390 by 800, with P, a swipe straight up from the right of the Direction slider scrolled the page, and saved 95.9° right: 5 of 5 became 0 of 5. That's how Chromium's sliders behave, and Undo takes it back, but sliders fill much of the room for scrolling.
3. **Should a replaced plan outlast a reload?** Open P, take one hint and reload. The plan is Q, and neither Undo nor "Put my plan back" can give the winning correction back. README.md says that both end at a reload.
4. **Does a rollback matter?** With a kept flight and a hint saved, I opened the build from before the album (ede2c08) and turned a dial. The save lost the album and the hints, and kept the score, as README.md warns. An old tab that was already open lost nothing: it refused to save, and said so.
5. **Should the album check a kept flight against its score?** With a kept P's nudge edited to 0.77 km/s in the save, the list says "Best: 5 of 5" and opens a flight of 1 of 5, with no notice. README.md names this gap, and it takes damage that leaves a valid number.

### What's called proved

In a scratch copy, I made four slips at once, and `stet prove` still proved all 172 claims. None of them is in the program. They wiped a flight's steps whenever the ship moved, wiped the album and the scores whenever a plan was saved, let labels overlap sideways, and halved the distance for a tow. So no claim covers those rules in full. Nor does one cover the names in bug 3.
