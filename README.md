# Squeezing a Full Sponge

This is a game about how hard it is to get a sponge really clean. A sponge is cut open in a basin,
with three paints soaked into its heart. Squeeze it and its pores drive their water into their
neighbors, and out into the basin as clouds. Let go and it drinks whatever touches it: clean water,
its own cloud, or air. Rinse it down to 5% of its paint in as few refills as you can, and stamp it
on the paper to see the parts that your fingers never flushed.

## How to play
Run `stet run` in this folder, and open http://127.0.0.1:8080 in a browser that has WebGPU.

- Hold the pointer still on the sponge to squeeze it there, or press one of the keys 1 to 5.
- Drag the sponge to carry it, and hold it over the paper to stamp it, or press S.
- Press the plug, or P, to drain the basin. Press the tap, or R, to drain and refill it.
- Hold a dropper to add paint, and drag through the water to stir it.
- Press Try again to start over on the same sponge, New sponge for the next one, or Watch to see a
  demonstration.

The panel lists all the keys, and counts the water and the paint.

### A whole game by the keys
This takes about four minutes, and needs no hurry. In a *round*, you press 1, 2, 3, 4 and 5, and
then wait until the hand has made all five squeezes, which takes about 11 seconds.

1. Press T, which stops any demonstration and begins a fresh try. If the panel asks, press T again.
2. Do four rounds. Press P to pull the plug, and do one more.
3. Press R, and wait until the tap has filled the basin and stopped.
4. Do steps 2 and 3 again, and then step 2 a third time.
5. Press S. The panel says "Clean!", and your best is 2 refills.

To beat that, move along the sponge, and wring it into the open drain before you refill, since what
dampness is left holds paint. Two firm knots keep their paint long after the rest is clean. To find
the dried paint, stamp the sponge once it's rinsed, and then knead it by squeezing again and again
where the print is darkest.

## The rules
Each rule says what of it is proved, and **all the rest of it is only tested.** The proofs also
share [three gaps](#what-no-proof-covers). Water is counted in whole microliters, each pigment in
whole grains, and lengths in units of about 2 mm. An *order* is what a button or a key asks for.

### The brief's three rules
- **Nothing is made or lost.** For water and for each pigment, wet or dried, what's in the sponge,
  the basin, the drain and the paper always adds up to what was supplied. That's proved, of the
  totals that are given to the panel too. Air isn't counted.
- **A pore gives up the mixture that it holds,** and so does a drop or a patch of paper. Each pour
  moves the water that's asked for, or all that there is, with each pigment at the giver's strength,
  to the nearest grain. It changes only the giver and the taker, and no pore or drop holds wet paint
  without water. All of that is proved.
- **A pore drinks only from drops that touch its mouth,** which is its opening in the skin, however
  the sponge is carried, tipped or dented. It gets all that it asks for, unless the touching drops
  that were found run dry. That's proved, but finding them all is only tested. Two units count as
  touching. A pore that no water touches draws air, unless it's well under.

### The sponge and the water
- **Inside the sponge, liquid passes only between neighboring pores.** Only those on its skin trade
  with the basin, each through its own mouth, and never while a finger covers that. That's proved.
  How much flows is only tested: a squeeze drives liquid out, a release draws it back, and no pore
  is left holding much more than its room.
- **A wrung sponge is still damp.** It's proved that no squeezing or dripping takes it below a third
  of its starting water. Only a stamp can, and then it loses no more in those ways until it has
  drunk past a third again. It's only tested that patient wringing gets close to that third with
  every pore damp, and that the sponge then still dents, passes air, drinks and prints across its
  face.
- **Only the water's own motion moves a drop,** and its water and paint are never mixed up with
  another drop's place. That's proved. It's only tested that it comes out at its own pore's mouth,
  moves less than four units in a step, and stays out of the sponge's outline.
- **Drops mingle only within 1.4 units of each other.** That's checked on every trade, and it's
  proved that they can't mingle without the check.
- **Water never spills,** since clear glass stops it at both sides above the rim.

### The tap, the plug and the droppers
- **Clean water comes only from a counted refill.** Once a try has begun, only the tap and a pressed
  dropper add anything. The tap gives clean water, only in a refill and after the plug has been out,
  and each refill is counted once. That's proved, but that the basin empties first, and how far it's
  filled, are only tested.
- **A dropper always gives 250 grains to the microliter,** which is proved. The droppers stop once
  the basin has 640,000 µL, and one whose tip the sponge covers doesn't drip.
- **Water from the tap or a dropper never starts inside the sponge.** That's checked for every drop,
  and it's proved that they can't add one without the check.
- **A plugged basin loses nothing to the drain,** and an open one loses only the drops that have
  fallen through the plughole. That's proved.
- **A press works the tap only on its brass,** pipe included, or within two units of that. It's
  proved that a press starts a refill only on the tap, and that the only orders that do are Refill,
  and Watch as it starts the demonstration.
- **A press works the plug only over the plughole,** from height 83 down to 93. It's proved that
  only such a press, the plug's own order or a refill pulls it.
- **The cursor shows those two areas, and the hand never presses either** while it carries out
  another order. That's only tested.
- **A press works the tap or the plug only as it goes down,** however long it's held and wherever
  it's dragged. That's proved, but that a new press does work them is only tested.
- **The sponge can't be carried into the tap.** It stops beside or below it, and slides around it
  without sticking or jumping. If it's held in the stream, the water runs off it, and no more than
  50 drops are above height 22. The tap eases off meanwhile, so that refill takes about 22 seconds
  and not 11, and ends within 30. A quick lift throws more water than that into the air, there as
  anywhere, and it soon falls back.

### Dried paint
- **Every sponge has two dried spots,** and always the same ones. Each is 900,000 grains of one
  pigment, shared evenly by a clump of five to nine neighboring pores, none of them on the skin or
  in a knot. The two have different pigments, and their middles are at least 24 units apart along
  the sponge. That's tested on 500 sponges. Only the paper shows where they are.
- **Dried paint leaves a pore only by kneading or by a stamp.** It never grows, and no pour moves
  it, so it doesn't bleed on the paper. A pore is being kneaded in a step when it holds water, has
  under 70% of its resting room, and has less room than in the step before. What comes loose is wet
  paint in that pore's own water. All of that is proved.
- **For each spot, one of the keys 1 to 5 frees 8 to 20% with the first squeeze,** and none of the
  other spot, which is tested on 300 sponges. Twenty squeezes free at least 80%, on the first ten.
  One refill is enough for a player who kneads, on the first three.
- **A stamp takes a tenth of the dried paint** in each pore that holds water, to the nearest grain,
  besides the liquid. It's proved that it takes a tenth or nothing, and nothing from a pore with no
  water. That it misses no wet pore is only tested.

### Stamping
- **A sponge that's held still is stamped when its own middle is within nine units of the paper's,**
  both across and down, wherever the pointer is or took hold. Elsewhere it's squeezed. It's proved
  that a stamp lands only at the paper, but that holding the sponge there does stamp it, and how
  long that takes, are only tested.
- **Pulling away or letting go cancels a stamp that hasn't landed,** but a tremble doesn't. That's
  any shaking of the pointer that's no more than three units from side to side. This is only tested.
- **One press stamps only once,** however it moves, until the sponge has been wholly off the sheet.
  That's proved. Meanwhile, holding it at the paper doesn't squeeze it either.
- **The keys 1 to 5 squeeze wherever the sponge is.** That's only tested, but it's proved that an
  order to squeeze never stamps.
- **Each pore marks only the paper under it,** and a print bleeds only into a drier patch next door.
  That's proved, but that each stamp gets a fresh sheet is only tested.

### Verdicts and records
- **A verdict judges the sponge as it met the paper,** by the refills so far and the paint that it
  held. Dried paint counts as paint there, as it does in the table. The verdict is "Clean!" or
  "Masterful." exactly when no more than 5% of the starting paint is left, and rounds its percentage
  up to the next tenth. It's never "Masterful." after more than one refill, or for a stamp after the
  third. That's proved, and the rest of its wording is only tested. One that isn't clean names the
  dried paint, if that was over 1% of the starting paint.
- **Your best is the fewest refills for a clean stamp among the first three of a try** that the
  demonstration hasn't helped with. Such a stamp always counts, whatever happened in earlier tries.
  Nothing else changes your best, and it never gets worse. Every stamp that takes anything from the
  sponge is counted as it lands, and only a new try starts the count of stamps or refills again. All
  of that is proved. Later stamps still print and are judged.

### Trying again, and asking first
- **Every try of a sponge begins exactly alike,** whether you start it by Try again or by New
  sponge. The foam, knots, water and paint are the same, the plug is in and the paper is blank.
  There's no refill, stamp, verdict, waiting order or help. There's no limit on tries, and they
  don't change which sponge is next. That's proved. The opening figures, with clean water in the
  basin and none in the drain, are only tested, and so is that a press that's still down does
  nothing to the new try.
- **The same play ends with the same verdict and table.** The water never quite rests, so that means
  the same play at the same moments, to a sixtieth of a second.
- **New sponge, Try again and Watch ask first if the sponge is at stake.** The first press leaves
  the room and the waiting orders alone, and it takes the same order again to go on. Any other order
  or a new press in the room withdraws the question, even an order that does nothing because the
  pointer is down. With nothing at stake, once is enough. That's proved. It's only tested that each
  of the three has its own question, which says what would be lost. Stamp never asks, even for a
  third stamp.
- **The sponge is at stake once you've taken hold of it or begun a refill in this try,** unless the
  demonstration has helped with the try, it has had three stamps, or its latest stamp was clean. A
  key takes hold only once the hand gets there. This is only tested.
- **A question lasts four real seconds,** even if the world is running slowly, and play goes on
  meanwhile. A held key doesn't answer it, but a double click is two presses. This is only tested
  too.
- **A question is always in sight,** even with the GPU lost or never found. It floats by the buttons
  without moving or covering them, or at the top of the panel if they're scrolled away, and no
  tooltip shows meanwhile. That's tested in four windows from 320 to 1,280 pixels wide, scrolled to
  several places.

### The hand and the demonstration
- **There's a key for whatever the pointer can work.** A held key repeats only if it's a squeeze.
- **Orders for the hand wait their turn,** while the plug and the tap act at once. Once five moves
  are waiting, counting one that's under way, a repeat of one of them is dropped.
- **While you hold the pointer down, the hand is yours.** The press drops the waiting orders, and
  until you let go Watch and the orders that need the hand do nothing. That's proved. A press takes
  the sponge where it is.
- **The demonstration starts by itself if you touch nothing for nine seconds.** Reading Keys or
  pointing doesn't hold it off. It kneads the spots after its halfway print, and ends clean in three
  refills, which is tested on the first three sponges.
- **The demonstration stops when you take over,** by a press or by an order, and doesn't start by
  itself after that. That's proved. The panel then says that this try can't set a record.

### The page
- **While the GPU is lost the world is paused,** but orders and presses still count.
- **The six buttons show their whole labels,** without overlapping, on pages 1,280 and 390 pixels
  wide.
- **Your best and the sponge last only until a reload.** This has no test.
- **The letter keys go by the letter,** and not by its place on the keyboard. This has none either.

### What no proof covers
- **Measuring and moving are only tested.** That includes how the water, the sponge and the hand
  move, and what counts as inside the sponge, on the tap, touching, near, at the paper, off the
  sheet, or under a pore or a finger. It also includes a pore's room, and where pores, their mouths
  and the plughole lie.
- **The page is only tested.** That includes passing your presses and keys to the game, what each of
  them works, which paint each dropper has, and all that's shown. The tests read the panel, and look
  in the picture for the water, the clouds, the foam, the pores (full, hollow and damp), the
  bubbles, the glove, the fittings, the glass, the droppers and the print, where the spots are the
  darkest part.
- **The proofs say nothing about a step that panics.**

It's a toy and not a measurement. Gravity is weak, and the colors make faint paint easier to see.
Dried paint prints darker than as much wet paint would, so that a knot isn't taken for a spot. It
has been drawn only on Chromium's software GPU.

## The code
The code is in site/src, and all of it runs on the CPU except for draw/. `stet prove` proves its
claims. `stet test` runs its tests, some of them in Chromium, and can take half an hour.

- **The rules** are in mix, ledger, lattice and touch. Only the one `Ledger`'s own methods can move
  water or paint, and the claims at the top of app say who may call them.
- **The water** is about 6,000 drops, in water, which a grid keeps from being squashed, in current.
- **The sponge** has a shape in body, 242 pores in foam, and their flow, kneading and printing in
  sponge. Its wet paint starts in stain, and its dried paint in spots.
- **tap** has the one shape of the brass that's drawn and pressed, and the space kept clear of it.
- **world** puts those together with the hand, the plumbing, the droppers and the paper. **game**
  adds the orders, the tries and the demonstration, which works the pointer through **routine**.
- **The page** is app, panel and session, and pace turns its frames into steps. **draw/picture**
  draws the room, with no images.
- **The tests** are beside the code that they test. Those that open the page are in app.tests,
  asking.tests and draw/picture.tests, and share page_helpers.tests. Shared figures are in
  fixtures.tests.

The panel uses Stet's look, icons, data table, tooltips and shortcuts, and its floating panel for
the question. It has no dialog or toast, since a verdict should stay beside the print without
covering it. Nor do those suit the question: a dialog would stop play, and a toast would be far from
the button that has to be pressed again, or in a small window on top of it.
