# Reviews

## 2027-01-08, at 5416f4b

"Garden Wall" is the model from TICKET.md: roof 45 m, terrace 15 m, and a cork wall from 50 to 56 m across and 0 to 16 m up. Ramps have no pins. Each bug was seen in Chromium.

### Bugs, worst first

**1. A change, one ride and Undo can lose the best run for good.**

- Input: on Garden Wall, ride 50° at 2.10 s, 40° at 1.80 s, 30° at 1.20 s, 24° at 0.80 s and 35° at 1.00 s, as in the ticket's case 5. Raise the wall to 19 m, which spills No. 1 and stars No. 2. Ride 33°, letting go at once. Go to Build, and Undo.
- Right: No. 1 is still listed, and after Undo the best is 2.10 s. The ticket says that the next new ramp pushes out "the same thread that it would have before", which was No. 2. The help says "If a change spoils a run, Undo brings it back", with no exception.
- Seen: the ride pushes out No. 1, with no warning. After Undo, the list is Nos. 2 to 6 and the best is 1.80 s. The 2.10 s ramp is gone.
- README.md describes this, as the price of never pushing out the starred thread. It's still the loss that the ticket was filed about, so the owner should say which rule gives way.

**2. A door's direction can't be set with the keys that README.md gives.**

- Input: on any unsigned model, press B and D, Tab to Clockwise, and press Enter. Then press Space.
- Right: one of them makes the door turn clockwise. README.md says that all the building can be done "with the fields and the keys", and to "use Enter" for anything but the red button.
- Seen: Enter and the arrows do nothing, and Space leaves Build and sends her off. A negative speed gives 5°/s counterclockwise. Shift+Space does work, but nothing says so.

**3. On a touch screen, a typed measurement is dropped when another part is tapped.**

- Input: at 390 by 844 pixels with touch, build Garden Wall. Tap the wall, tap Height, type 12, and then tap the roof or another wall, without pressing Enter.
- Right: the wall is 12 m high. That's what the same steps give with a mouse, and with a finger if it taps the sky or a button.
- Seen: the wall is still 16 m high, and nothing says so. A typed Left is lost in the same way.

**4. The arrow keys don't move the chosen part on entering Build, or after adding a piece by its button.**

- Input: open an unsigned model, press B or click Build, and press Up. Or click "+ Wall", and press Up.
- Right: the roof, or the new wall, rises half a meter. The help says "While you build, the arrow keys move the chosen part half a meter".
- Seen: nothing moves until the model is clicked or tabbed to, or a key such as N or W is pressed.

### For the owner to decide

- **Should Undo bring back a best after two changes with rides between?** On Garden Wall, ride 50° at 2.10 s and 40° at 1.80 s. Raise the wall to 19 m, and ride 50° at once. Raise it to 22 m, and ride 30° at 1.20 s. Undo twice. All three threads are listed, but the best is 1.80 s and not 2.10 s. README.md only promises it back if you haven't ridden since, and the help promises it always.
- **Should damage to one saved model empty the workshop without a word?** With three models kept and one's roof edited out of range, the page opens on The Open Slope, with "0 of 12" and no notice. The next copy replaces the save. The old text stays under "workshop.unread", but the page never offers it. README.md gives this as a limit.
- **May a number be used for a second ramp?** After the five rides in bug 1, ride 40°, 30°, 24° and 50° again. The last of those pushes out No. 5, though it's no new ramp, and leaves four threads. A new ramp at 45° is then "No. 5" too.
- **May a title be blank?** A typed title keeps no-break and ideographic spaces at its ends, and can be just one of them. A link's title can be a plain space. The model then has no visible name.

### What else was tried, with no bug found

- In Chromium, seven random sessions of 30 rides and changes, with reloads and a second tab. No change altered a thread's number or color, or the strip, and no ride lowered the best. The tabs agreed, and signing gave the best's tea.
- Both edges of the 0.2 s, a 5 s frame, signing in another tab during a drag, deleting there, full storage, a model with the most pieces, blank and out-of-range fields, and a drag at 18 window sizes.
- 22 links: repeated, overflowing, deeply nested, past the limits, and with HTML, emoji and control characters in the title.
- 150,000 generated models and ramps, through the rules: no panic, no gain in energy, and nothing faster than the cycloid. A search for the fastest ramp on five open slopes didn't beat it either.
- README.md's other gaps. Among 11,650 finishing rides on the two courtyard models, the deepest unseen brush with a wall was 3 mm. A tea edited by hand to 9.00 s is shown as the best, but signs the model with its true 2.10 s.

## 2027-01-08, a second look, at a301bdd

The code hasn't changed since the review above, so its bugs still stand. This one looked at signing, the pointer, small screens and real old saves. Garden Wall is as above, but with a card wall. Each bug was seen in Chromium, with touch and phone sizes emulated.

### Bugs, worst first

**1. Sign goes ahead, for good, when the title that was just typed is refused.**

- Input: on Garden Wall, ride 50° at 2.10 s. Go to Build, type "The Garden Wall at Number Eleven" (32 characters) in Title, and click or tap Sign without pressing Enter.
- Right: the title is refused and the model stays unsigned, so that the title can be mended. A signed model never changes, and nobody asked to sign it under the old title.
- Seen: "A title has 1 to 30 characters." appears, and the model is signed as "Garden Wall". The only way to rename it is a copy, which has no threads and has to be ridden again.

**2. A pin that's clicked and then dragged at once is pulled out when it's dropped.**

- Input: on The Open Slope, click the middle of the strip, which pins it. Press the pin again soon enough to count as a second click, drag it 20 m down, and let go. Clicking an existing pin and then dragging it does the same.
- Right: the pin stays where it's dropped. The help says that a drag pins the strip and a double click frees it, and this was a drag.
- Seen: the strip follows the pointer, and on release the pin vanishes and the strip springs straight. Undo brings it back. There's no real mouse here, so the second press and its release were sent with a click count of 2.

**3. With two tabs open, a reload goes to the other tab's model.**

- Input: open Garden Wall. In a second tab, open model 3, or a signed model's link. Go back to the first tab, and reload.
- Right: Garden Wall, with its threads. The workshop's ticket (de2aec8) says "a reload returns to the one I was on", and README.md makes no exception for two tabs.
- Seen: the first tab shows The Courtyard, or the link's model. Nothing is lost, but if the two share a title, it looks as if the threads have gone.

**4. The beads can stay tied to a thread that nobody is pointing at, even on other models.**

- Input: on Garden Wall, ride 50°, 40° and 30°. Point at No. 2, press B, move the pointer to the sky, and press B again. Then open The Open Slope, and ride 80°, 30° and 40°.
- Right: on both models, No. 3 is tied to No. 1. README.md and the help say that the latest beads are tied to "your fastest other ride".
- Seen: on both it's tied to No. 2, which on The Open Slope is the slowest (7.10 s against 5.92 s). So the green and red compare the wrong rides, until the pointer next passes over the list.

**5. On a small phone held sideways, the red button is off the screen and the title is cut.**

- Input: open the page at 667 by 375 pixels, or at 640 by 360 or 568 by 320.
- Right: the model, the gauge and "Send her off" are all in view, as they are at 720 by 360 and 844 by 390.
- Seen: the button begins just below the bottom edge, so the first screen shows no way to start. At 667 by 375, all that can be read of the title is "Last, Arrive". The button is also off the screen at 320 by 568, upright.

### For the owner to decide

- **Should a better ride on a changed model cost the best that Undo would bring back?** README.md says that an old best "may be gone for good", and it takes only one thread and a harmless change. On Garden Wall, ride 50° at 2.10 s. Raise the terrace to 15.5 m, which keeps that best. Ride 50° at 2.45 s, for 2.27 s of tea. Go to Build, and Undo. There's now no best, and the model can't be signed.
- **Should Sign stop if its own press changes the score?** Ride 50° at 2.10 s and 40° at 1.80 s. Type 19 in the wall's Height, and click Sign, beside "Sign it with your 2.10 s". The height is applied first, No. 1 spills, and the model is signed for good with 1.80 s.
- **Should Ctrl+Z in a field undo the change to the model?** After typing 19 and Enter, it puts 16 back in the field, but the wall stays at 19 m and the best at 1.80 s until the field is left. After the field's arrow keys, it does nothing. The help gives it as Undo while building.

### What else was tried, with no bug found

- Saves made by playing three earlier builds (76ca053, 8965401 and b000e1b), and a link from the last of them. Each opened with its threads, and the oldest was scored again by today's rule.
- About 5,000 random steps in two tabs, mixing keys, buttons, rides and unfinished drags, with a mouse and with two fingers. There was no panic and no error in the console.
- Coming back by the browser's Back button after another tab had built and ridden, storage that's blocked, 122 steps of Undo, and a thirteenth model.
- Space after clicking seven of the buttons and while it's held, keys inside the dialogs, a double click on Sign, a double tap on a pin, and dragging with a field half typed.
- The timer against a real clock, the gauge's length against the cycloid on all eight models, and the drawing of overlapping pieces at the limits.
