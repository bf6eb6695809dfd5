# Reviews

## 2027-01-09, of commit fc9e29c
Places are in the room's units. In a window of 480 by 800, each unit is four pixels of the canvas.

### Bugs
1. **A sponge that's held squarely over the paper can be squeezed instead of stamped.**
   - **Input:** On a fresh page, press the sponge's right end at (78, 71), drag to the middle of the
     paper at (34, 21.5), and hold still.
   - **Right answer:** A stamp. README.md says "Hold it over the paper to stamp it", and the picture
     shows the whole sponge on the sheet.
   - **What it did:** After 20 seconds Stamps was 0 and the paper was blank. The fingers had wrung
     the sponge instead, from 186,000 µL to 137,430, and put 1,419,042 grains in the basin.
   - The same happens from (70, 71), though (68, 71) stamps. It also happens if the sponge is taken
     by its middle, at (60, 71), and dragged to (24, 21.5), though (26, 21.5) stamps.
2. **A squeeze key does nothing if it comes just as the sponge is let go at the paper.** This is minor.
   - **Input:** Drag from (60, 71) to (34, 21.5), hold for five seconds, let go, and press 3 a frame
     later.
   - **Right answer:** A squeeze of the middle, as the list of keys says. If 3 comes 0.3 seconds
     later, the sponge is down to 132,956 µL after another 1.2 seconds.
   - **What it did:** It neither squeezed nor stamped. The sponge went from 172,757 µL to 171,934.

### For the owner to decide
- **The question can be out of sight.** At 1,280 by 720, press 3, open Keys, scroll down to read
  them, and press T. The question is 415 pixels above the window, so T seems to have done nothing,
  and pressing it again would lose the work. N and W ask in the same place. While the GPU is lost no
  question is shown at all, and two presses of T still start over.
- **Two messages speak of the sponge where only this try is meant.** They are "This sponge has had
  its 3 stamps, so further ones set no record" and "This sponge would lose its chance of a record".
  After Try again, the same sponge can set one.
- **A third stamp doesn't ask,** though a dirty one ends the try's chance of a record. README.md
  says so. Try again does ask, which the ticket didn't call for.
- **The droppers stop without a word once the basin has 640,000 µL.** After one was held for 25
  seconds, the key 8 added nothing. A test expects this, but README.md doesn't give the rule.

### Tried, with nothing else found
- Random drags and keys, 30 on each of 24 sponges, some far outside the room. Nothing panicked or
  spilled, every Stamp order landed once, no other order stamped, only Refill began a refill, and
  Try again always brought back the opening figures.
- The demonstration on sponges 4 to 24, which all ended clean in three refills.
- One squeeze and twenty on each spot of sponges 11 to 60, which freed what README.md says.
- 42 prints of partly kneaded sponges, by their computed colors. The darkest place was always a spot.
- The same keys before and after Try again, at 30 and 144 frames a second, which gave the same table.
- Keys after a click on Refill or on the table, and pictures 320, 667 and 1,280 pixels wide.
