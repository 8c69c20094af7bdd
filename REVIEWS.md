# Reviews

## 2027-01-08, at 5416f4b

"Garden Wall" is the model from TICKET.md: roof 45 m, terrace 15 m, and a cork wall from 50 to 56 m across and 0 to 16 m up. Ramps have no pins. Each bug was seen in Chromium.

### Bugs, worst first

**1. A change, one ride and Undo can lose the best run for good.**

- Input: on Garden Wall, ride 50° at 2.10 s, 40° at 1.80 s, 30° at 1.20 s, 24° at 0.80 s and 35° at 1.00 s, as in the ticket's case 5. Raise the wall to 19 m, which spills No. 1 and stars No. 2. Ride 33°, letting go at once. Go to Build, and Undo.
- Right: No. 1 is still listed, and after Undo the best is 2.10 s. The ticket says that the next new ramp pushes out "the same thread that it would have before", which was No. 2. The help says "If a change spoils a run, Undo brings it back", with no exception.
- Seen: the ride pushes out No. 1, with no warning. After Undo, the list is Nos. 2 to 6 and the best is 1.80 s. The 2.10 s ramp is gone.
- README.md describes this, as the price of never pushing out the starred thread. It's still the loss that the ticket was filed about, so the owner should say which rule gives way.

**2. A door's direction can't be set with the keys that README.md gives.**

- Input: on any unsigned model, press B and D, Tab to Clockwise, and press Enter. Then press Space.
- Right: one of them makes the door turn clockwise. README.md says that all the building can be done "with the fields and the keys", and to "use Enter" for anything but the red button.
- Seen: Enter and the arrows do nothing, and Space leaves Build and sends her off. A negative speed gives 5°/s counterclockwise. Shift+Space does work, but nothing says so.

**3. On a touch screen, a typed measurement is dropped when another part is tapped.**

- Input: at 390 by 844 pixels with touch, build Garden Wall. Tap the wall, tap Height, type 12, and then tap the roof or another wall, without pressing Enter.
- Right: the wall is 12 m high. That's what the same steps give with a mouse, and with a finger if it taps the sky or a button.
- Seen: the wall is still 16 m high, and nothing says so. A typed Left is lost in the same way.

**4. The arrow keys don't move the chosen part on entering Build, or after adding a piece by its button.**

- Input: open an unsigned model, press B or click Build, and press Up. Or click "+ Wall", and press Up.
- Right: the roof, or the new wall, rises half a meter. The help says "While you build, the arrow keys move the chosen part half a meter".
- Seen: nothing moves until the model is clicked or tabbed to, or a key such as N or W is pressed.

### For the owner to decide

- **Should Undo bring back a best after two changes with rides between?** On Garden Wall, ride 50° at 2.10 s and 40° at 1.80 s. Raise the wall to 19 m, and ride 50° at once. Raise it to 22 m, and ride 30° at 1.20 s. Undo twice. All three threads are listed, but the best is 1.80 s and not 2.10 s. README.md only promises it back if you haven't ridden since, and the help promises it always.
- **Should damage to one saved model empty the workshop without a word?** With three models kept and one's roof edited out of range, the page opens on The Open Slope, with "0 of 12" and no notice. The next copy replaces the save. The old text stays under "workshop.unread", but the page never offers it. README.md gives this as a limit.
- **May a number be used for a second ramp?** After the five rides in bug 1, ride 40°, 30°, 24° and 50° again. The last of those pushes out No. 5, though it's no new ramp, and leaves four threads. A new ramp at 45° is then "No. 5" too.
- **May a title be blank?** A typed title keeps no-break and ideographic spaces at its ends, and can be just one of them. A link's title can be a plain space. The model then has no visible name.

### What else was tried, with no bug found

- In Chromium, seven random sessions of 30 rides and changes, with reloads and a second tab. No change altered a thread's number or color, or the strip, and no ride lowered the best. The tabs agreed, and signing gave the best's tea.
- Both edges of the 0.2 s, a 5 s frame, signing in another tab during a drag, deleting there, full storage, a model with the most pieces, blank and out-of-range fields, and a drag at 18 window sizes.
- 22 links: repeated, overflowing, deeply nested, past the limits, and with HTML, emoji and control characters in the title.
- 150,000 generated models and ramps, through the rules: no panic, no gain in energy, and nothing faster than the cycloid. A search for the fastest ramp on five open slopes didn't beat it either.
- README.md's other gaps. Among 11,650 finishing rides on the two courtyard models, the deepest unseen brush with a wall was 3 mm. A tea edited by hand to 9.00 s is shown as the best, but signs the model with its true 2.10 s.
