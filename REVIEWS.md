# Reviews

## 2027-01-09, of 3d0e472

Points are in the wall's units. "A full list" is Arches, brushed from side to side at every 20 units
of height, which leaves 2,000 of mine waiting.

### What I tried

- 300 random visits of 70 steps through the real tools, on all four walls: scribbled rails, added
  arms, erasing, Undo, riding, Take back and the crowd's switch. Each erasure was also undone at
  once on a copy, and each visit was run until all was home. None panicked, locked up, lost a disc
  or let two carriages touch.
- Forty minutes with every rail full of arms and a full list, on three walls, with the crowd on and
  off. A wall of 98 rails and 314 junctions, slashed whole and undone.
- In Chromium: Ctrl+Z and keys like it, in mid-stroke and with the menu open; a stroke that leaves
  the canvas; a finger's slash, a pinch and a canceled touch; and windows down to 360 by 200.
  I had no real GPU, and didn't listen to the sound.

### Bugs

**1. Undo changes the order of the arms on a rail.**

- Input: open the page, and at once press Erase on the green arm at the right-hand end of the inner
  arch, at (883, 578). Let it run for two seconds, and Undo.
- Right: the last three arms are still red, orange and green, in that order. SPEC.md and README.md
  both say that arms keep their order along a rail, and neither excepts Undo. The ticket asks for
  the arm to be where it stood, but both can hold, as no arm has been added to that rail.
- Seen: they're green, red and orange. The green arm has got past two others and stays there, and
  all three have new territories. It's common: of the 28 arms on Arches, erasing one and undoing
  two seconds later changed the order for 9, and a second later for 11. It doesn't while paused.

**2. Undoing a slash loses some of my requests without a word, if the list was full.**

- Input: make a full list, run for five seconds, and brush once more to top it up. Slash from
  (675, 20) to (675, 300), let it run for a second, and Undo.
- Right: what was mine is mine again, as it is when the same is done while paused. Failing that,
  I'm told, since the ticket says that Undo "tells me if there's something that it can't do".
  README.md's "as far as there's room" may allow the loss, but not the silence.
- Seen: the counter goes from 2,039 mine to 2,010, though none has been played and I've requested
  nothing since the slash. There's no toast. One tick between the slash and the Undo is enough.

**3. With a full list, my newest request can lapse in place of my oldest.**

- Input: on Arches, pause, and brush from side to side at every 30 units from y = 40. Tap on a
  record that the crowd is waiting for, such as the one at (941, 346.5), until it has a diamond.
  Then tap once at (675, 400).
- Right: it's still mine. README.md says that once 2,000 are waiting, the oldest lapses.
- Seen: it's no longer requested at all, while 1,844 that I'd brushed before it still wait.

### For the owner to decide

- An Undo that falls short is used up. Slash the outer arch at (675, 55), draw a short rail in its
  place, and Undo: the arch and its 13 arms are lost for good, and erasing the short rail can't
  help. Should the step be kept until the way is clear?
- Brushing one of mine again, even for another turntable, leaves it in its old place in line. So in
  a full list it can be the next to lapse. Should it count as new?
- No limit is promised on a disc's wait. With full rails and a full list, one stayed in the same
  place for 260 s on Sunburst, and for over three minutes on the other two walls.
- On a phone that's on its side, the controls leave the wall 110 px of height at 640 by 360, and
  70 px at 568 by 320. At 844 by 390, a toast covers the top third of the Undo button.
- Holding C down flips the crowd at each repeat of the key.
