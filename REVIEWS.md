# Reviews

## 2027-01-09, of commit fc9e29c
Places are in the room's units. In a window of 480 by 800, each unit is four pixels of the canvas.

### Bugs
1. **A sponge that's held squarely over the paper can be squeezed instead of stamped.**
   - **Input:** On a fresh page, press the sponge's right end at (78, 71), drag to the middle of the
     paper at (34, 21.5), and hold still.
   - **Right answer:** A stamp. README.md says "Hold it over the paper to stamp it", and the picture
     shows the whole sponge on the sheet.
   - **What it did:** After 20 seconds Stamps was 0 and the paper was blank. The fingers had wrung
     the sponge instead, from 186,000 µL to 137,430, and put 1,419,042 grains in the basin.
   - The same happens from (70, 71), though (68, 71) stamps. It also happens if the sponge is taken
     by its middle, at (60, 71), and dragged to (24, 21.5), though (26, 21.5) stamps.
2. **A squeeze key does nothing if it comes just as the sponge is let go at the paper.** This is minor.
   - **Input:** Drag from (60, 71) to (34, 21.5), hold for five seconds, let go, and press 3 a frame
     later.
   - **Right answer:** A squeeze of the middle, as the list of keys says. If 3 comes 0.3 seconds
     later, the sponge is down to 132,956 µL after another 1.2 seconds.
   - **What it did:** It neither squeezed nor stamped. The sponge went from 172,757 µL to 171,934.

### For the owner to decide
- **The question can be out of sight.** At 1,280 by 720, press 3, open Keys, scroll down to read
  them, and press T. The question is 415 pixels above the window, so T seems to have done nothing,
  and pressing it again would lose the work. N and W ask in the same place. While the GPU is lost no
  question is shown at all, and two presses of T still start over.
- **Two messages speak of the sponge where only this try is meant.** They are "This sponge has had
  its 3 stamps, so further ones set no record" and "This sponge would lose its chance of a record".
  After Try again, the same sponge can set one.
- **A third stamp doesn't ask,** though a dirty one ends the try's chance of a record. README.md
  says so. Try again does ask, which the ticket didn't call for.
- **The droppers stop without a word once the basin has 640,000 µL.** After one was held for 25
  seconds, the key 8 added nothing. A test expects this, but README.md doesn't give the rule.

### Tried, with nothing else found
- Random drags and keys, 30 on each of 24 sponges, some far outside the room. Nothing panicked or
  spilled, every Stamp order landed once, no other order stamped, only Refill began a refill, and
  Try again always brought back the opening figures.
- The demonstration on sponges 4 to 24, which all ended clean in three refills.
- One squeeze and twenty on each spot of sponges 11 to 60, which freed what README.md says.
- 42 prints of partly kneaded sponges, by their computed colors. The darkest place was always a spot.
- The same keys before and after Try again, at 30 and 144 frames a second, which gave the same table.
- Keys after a click on Refill or on the table, and pictures 320, 667 and 1,280 pixels wide.

## 2027-01-09, of commit d0b1b71
This looked where the review above didn't, and places are given as they are there. The program hasn't
changed since, so that review's two bugs are still open.

### Bugs
1. **One hold at the paper can spend all three stamps, if the pointer trembles.**
   - **Input:** On a fresh page, press the sponge at (68.75, 71), drag to the middle of the paper at
     (34, 21.5), and hold for four seconds. Stamps is 1. Without letting go, move two pixels left for
     50 ms and back, and wait 1.5 seconds. Then do that once more.
   - **Right answer:** Stamps stays at 1. The player never let go, and the sponge stayed on the sheet,
     less than a unit from its middle. game.tests has the rule "a stamp that's held on the paper is
     counted once".
   - **What it did:** Each tremble stamped again. Stamps was 3, and the panel said "This sponge has
     had its 3 stamps, so further ones set no record", so the try had lost its chance.
   - It takes an unlucky place, which nothing in the picture shows. A sponge that's taken by its
     middle and held at (34, 30) was also stamped again, after a tremble of two pixels downward. One
     that's taken by its middle and held at (34, 21.5) was stamped just once.
2. **A press on the bare bench pulls the plug.** This is minor.
   - **Input:** In a window of 960 by 860, click the canvas at pixel (308, 840). That's plain wood,
     about 180 pixels below the plug, and well below the drain's tank.
   - **Right answer:** Nothing happens. README.md says "Press the plug to drain the basin", and the
     panel invites a press "anywhere in the room" to take over from the demonstration.
   - **What it did:** The plug came out, and in six seconds the basin went from 573,100 µL to 1,440.
     Getting water back costs a refill, or the try. The cursor there is the plug's, but a finger
     has no cursor.

### For the owner to decide
- **A press in the room drops the waiting orders.** Press 1, 2, 3 and S, and click the plug in the
  picture: nothing is ever stamped. With the key P in place of the click, the stamp is made. README.md
  says only that the hand makes no moves for an order "until you let go".
- **Stamp can be dropped as a repeat when no stamp is waiting.** Press S, and at 3.3 seconds, with
  its verdict on the panel, press 2, 2 and S. Twenty seconds later Stamps is still 1, and the verdict
  is the old one. Three quick presses of S also give two stamps. Nothing says that an order was dropped.
- **A double click on New sponge asks and answers at once,** so a sponge that's at stake is gone
  before the question can be read. It does count as two presses.
- **Opening Keys, or pointing at the sponge, doesn't hold off the demonstration.** It starts at nine
  seconds all the same, so a newcomer who's still reading loses the first try's chance of a record.
- **The letter keys go by the letter.** The key in P's place does nothing on a Russian layout. That
  leaves Lift, Dunk and Stir, which have no buttons, to the pointer.

### Tried, with nothing else found
- The spots of sponges 1 to 1,500, by the tests' quick model of a squeeze. The best key freed 13 to
  19%, and none of the other spot. In a real game, twenty squeezes freed 94% of eight of the hardest.
- Sixty squeezes in a row at each end, at both ends in turn and in the middle, with the basin full
  and drained. The sponge stayed in its place.
- Refills with the sponge at the left, middle and right, while the hand kept stirring, lifting,
  dunking, stamping, dripping or squeezing. All 18 ended in 11 to 13 seconds.
- Watch on a part-drained basin, one full of dropper paint, one in mid-refill, a wrung sponge and one
  that had had twelve stamps. The demonstration always ended clean, in three refills or four.
- Dunk, Lift, Stir and Stamp in a basin that the droppers had filled to their limit.
- A tab that's hidden in mid-squeeze, the GPU lost twice, and windows from 200 to 7,680 pixels wide.
  At 330 by 250 the panel leaves no room for the picture, which comes back in a larger window.
- `stet run` in Chromium in real time, with the GPU's drawing skipped. Caps Lock, the number pad and
  Shift with a French digit work, and Ctrl+P gives no order. A drag that ends over the panel lets go.
  Memory stayed level through a whole demonstration and into the next.
