# Reviews

Bugs 1 and 4 to 7 below have since been mended. The owner has kept 2 and 3, which README.md gives as
limits of a full list.

## 2027-01-09, of 3d0e472

Points are in the wall's units. "A full list" is Arches, brushed from side to side at every 20 units
of height, which leaves 2,000 of mine waiting.

### What I tried

- 300 random visits of 70 steps through the real tools, on all four walls: scribbled rails, added
  arms, erasing, Undo, riding, Take back and the crowd's switch. Each erasure was also undone at
  once on a copy, and each visit was run until all was home. None panicked, locked up, lost a disc
  or let two carriages touch.
- Forty minutes with every rail full of arms and a full list, on three walls, with the crowd on and
  off. A wall of 98 rails and 314 junctions, slashed whole and undone.
- In Chromium: Ctrl+Z and keys like it, in mid-stroke and with the menu open; a stroke that leaves
  the canvas; a finger's slash, a pinch and a canceled touch; and windows down to 360 by 200.
  I had no real GPU, and didn't listen to the sound.

### Bugs

**1. Undo changes the order of the arms on a rail.**

- Input: open the page, and at once press Erase on the green arm at the right-hand end of the inner
  arch, at (883, 578). Let it run for two seconds, and Undo.
- Right: the last three arms are still red, orange and green, in that order. SPEC.md and README.md
  both say that arms keep their order along a rail, and neither excepts Undo. The ticket asks for
  the arm to be where it stood, but both can hold, as no arm has been added to that rail.
- Seen: they're green, red and orange. The green arm has got past two others and stays there, and
  all three have new territories. It's common: of the 28 arms on Arches, erasing one and undoing
  two seconds later changed the order for 9, and a second later for 11. It doesn't while paused.

**2. Undoing a slash loses some of my requests without a word, if the list was full.**

- Input: make a full list, run for five seconds, and brush once more to top it up. Slash from
  (675, 20) to (675, 300), let it run for a second, and Undo.
- Right: what was mine is mine again, as it is when the same is done while paused. Failing that,
  I'm told, since the ticket says that Undo "tells me if there's something that it can't do".
  README.md's "as far as there's room" may allow the loss, but not the silence.
- Seen: the counter goes from 2,039 mine to 2,010, though none has been played and I've requested
  nothing since the slash. There's no toast. One tick between the slash and the Undo is enough.

**3. With a full list, my newest request can lapse in place of my oldest.**

- Input: on Arches, pause, and brush from side to side at every 30 units from y = 40. Tap on a
  record that the crowd is waiting for, such as the one at (941, 346.5), until it has a diamond.
  Then tap once at (675, 400).
- Right: it's still mine. README.md says that once 2,000 are waiting, the oldest lapses.
- Seen: it's no longer requested at all, while 1,844 that I'd brushed before it still wait.

### For the owner to decide

- An Undo that falls short is used up. Slash the outer arch at (675, 55), draw a short rail in its
  place, and Undo: the arch and its 13 arms are lost for good, and erasing the short rail can't
  help. Should the step be kept until the way is clear?
- Brushing one of mine again, even for another turntable, leaves it in its old place in line. So in
  a full list it can be the next to lapse. Should it count as new?
- No limit is promised on a disc's wait. With full rails and a full list, one stayed in the same
  place for 260 s on Sunburst, and for over three minutes on the other two walls.
- On a phone that's on its side, the controls leave the wall 110 px of height at 640 by 360, and
  70 px at 568 by 320. At 844 by 390, a toast covers the top third of the Undo button.
- Holding C down flips the crowd at each repeat of the key.

## 2027-01-09, of 2d9574e

This looks where the review above didn't. The code is the same, so its three bugs stand, and the
numbers here go on from them. Each input starts from a page that's just been opened and paused.

### What I tried

- In Chromium: Look and riding, Erase when zoomed in and on a phone with a touch screen, the keys
  and the mouse together, keys in the menu, a hidden tab, and a GPU that's lost in mid-stroke.
- Nine minutes of brushing, erasing, Undo and drawing on the page, beside the same rules run
  natively. All five counters agreed at each of six checks.
- 80 freehand walls for 15 minutes each, and a full list played to its end on three walls. Nothing
  panicked or locked up, and on the freehand walls no disc jumped back to its slot.
- The built page in real time, on one rail that snakes over the whole wall and on walls packed with
  rails, with a full list and Hurry. It kept 60 frames a second, but that was without a GPU.
  I didn't listen to the sound either.

### Bugs

**4. Erase takes a whole rail for a press, or just an arm for a slash, depending on the zoom.**

- Input: on a phone of 360 by 640, choose Erase, and press on the top of the outer arch, at
  (675, 55). Let the finger slip 9 px along the rail before it lifts.
- Right: one arm goes. The hint says "Press on a rail to take away an arm, or slash across it to
  take it all", and this slip of under 2 mm crosses nothing.
- Seen: the whole arch goes, with its 13 arms. Undo brings it back, but only until the next erasure.
- The other way round: in a window of 1000 by 680, press + twelve times and the down arrow twice.
  Slash 165 px straight across the inner arch, from (300, 380) to (300, 545) in the canvas's pixels.
  The rail should go. It stays, and the red arm that's 300 px from the slash goes instead.

**5. A mouse that isn't pressed steers a drag that was begun by the keys.**

- Input: leave the mouse over the wall at (675, 20). Tab to the wall, and press 4, Enter, and
  Shift+Down five times. Nudge the mouse by one pixel, with no button down, and press Enter.
- Right: only the inner arch goes, as it does without the nudge. It's all that the crosshair
  crossed, and README.md says that Shift and the arrows aim.
- Seen: all three arches go. With Request, the same nudge at once brushes 31 records that the
  crosshair never passed.

**6. Pressing a disc in a pile rides with another disc.**

- Input: choose Look, and press the middle of the pink disc at (765, 256), which is on top of its
  pile. Or press the green label at (651, 318).
- Right: the ride is with that disc, as the hint says "press a disc to ride with it". The first is
  Neon River, and the second is Paper Promise, which is going to Mint.
- Seen: the first rides with Silver Parade, which lies under it. The second rides with Runaway
  Waltz, and says "Going to Amber". It's common. Over two minutes on each of three walls, the middle
  of a disc that no other covers picked the wrong one 2,098 times in 9,172. For mine, which lie on
  top with their diamonds, it was 307 in 1,187.

**7. On a phone with a touch screen, a toast covers the tools.**

- Input: at 360 by 640, 390 by 844 or 412 by 915, choose Arm, and tap the wall where there's no
  rail. The toast says "An arm needs a rail to stand on". Tap the middle of the Rail button.
- Right: Rail is chosen, since that's what the toast has just asked for.
- Seen: the toast hides the labels of all five tools, and takes the tap. The same tap works once
  the toast has gone, five seconds later.

### For the owner to decide

- The estimates are only tested on a quiet rail, and with the crowd they're too hopeful. A disc's
  trip along a rail took a median of 1.2 times its first estimate on Arches and Sunburst, and 1.7
  times on Serpent, where one in ten took over 2.6 times. Should the caption say that they're rough?
- Two rails that only come near each other at a turntable's corner get no ledge, though the hint
  says that one joins "any rail that's near". That was 4 of 1,399 freehand pairs within 75 units.
- At 390 by 844 the page opens zoomed in, but after Start over the wall stays a strip 210 px high,
  which is where bug 4 bites. Should it close in again?
