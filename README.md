# Squeezing a Full Sponge

A sponge is cut open in a basin, with three paints soaked into its heart. Squeeze it and its pores
drive their water into their neighbors, and out into the basin as clouds. Let go and it drinks
whatever touches it: clean water, its own cloud, or air. Rinse it down to 5% of its paint in as few
refills as you can, and stamp it on the paper to see the parts that your fingers never flushed.

    stet run     # serves it at http://127.0.0.1:8080, for a browser that has WebGPU
    stet prove   # proves the claims
    stet test    # runs the tests, some of them in Chromium

## What you can do
- **Hold** the pointer still on the sponge to squeeze it there, and **drag** to carry it.
- Hold it over the **paper** to stamp it. Each stamp gets a fresh sheet and a verdict.
- Press the **plug** to drain the basin, and the **tap** to drain and refill it.
- Hold a **dropper** to add paint, and drag through the water to stir it.
- Press **Try again** to start over on the same sponge, or **New sponge** for the next one.
- Press **Watch**, or touch nothing for nine seconds, and the hand plays by itself. Reading Keys or
  pointing doesn't hold it off.

The panel shows where all the water and paint are. The demonstration kneads the spots after its
halfway print, and takes three refills, which you can beat. A try that the demonstration has helped
with doesn't count for your best, as the panel says when you take over.

There's a key for each of those things, which the panel lists, and buttons for the main ones. The
letter keys go by the letter, and not by its place on the keyboard. Orders for the hand wait their
turn, and once five moves are waiting, a repeat of one of them is dropped. A move that's under way
counts as waiting. The plug and the tap act at once. A key that's held down repeats only if it's a
squeeze. A press in the room drops the waiting orders, and while you hold the pointer down the hand
is yours, so Watch and the orders that need it do nothing.

The paper is for finding out what's left, so only the first three stamps of a try can set a record
or be called "Masterful." Later ones still print and are judged. A stamp counts when it lands, and
only Try again or a new sponge starts the count again.

Nothing gets in or out under a finger, so move along the sponge. Wring it into the open drain before
a refill: patient wringing gets it down to a third of its starting water, but no lower, and that
dampness holds paint. Each sponge has two firm knots, which keep their paint long after the rest is
clean. It also hides two spots of dried paint, which only the paper shows and only kneading frees.
So stamp it once it's rinsed, and squeeze again and again where the print is darkest.

## The rules
Water is counted in whole microliters, and each pigment in whole grains. All of it is in one
`Ledger`, which only its own methods can change. Lengths are in units of about 2 mm.

- **Every sponge has two dried spots.** Each is 900,000 grains of one pigment, shared evenly by a
  clump of five to nine neighboring pores, none of them on the skin or in a knot. The two have
  different pigments, and their middles are at least 24 units apart along the sponge. The same
  sponge always has the same ones. Neither the cutaway nor the panel shows where they are.
- **Only kneading frees dried paint.** A pore is being kneaded in a step when it holds water, has
  under 70% of its resting room, and has less room than in the step before. What comes loose is wet
  paint in that pore's own water, and never dries again. For each spot, one of the keys 1 to 5 frees
  8 to 20% with the first squeeze, and at least 80% with twenty.
- **A stamp takes a tenth of the dried paint** in each pore that holds water, to the nearest grain,
  besides the liquid. Dried paint never travels with a pour, so it doesn't bleed on the paper.
- **Dried paint counts as paint in the sponge,** in the table, the 5% and the record. A verdict that
  isn't clean names it, if it was over 1% of the starting paint as the sponge met the paper.
- **A sponge that's held still is stamped when its own middle is within nine units of the paper's,**
  both across and down. It doesn't matter where you took hold, or how far past it the pointer has
  gone. Elsewhere it's squeezed. Pulling away or letting go before the stamp lands cancels it.
- **Once a stamp has landed, there's no other** until you let go, or carry the sponge wholly off the
  sheet and back. Until then, holding it at the paper doesn't squeeze it either.
- **A tremble doesn't keep a stamp from landing.** That's any shaking of the pointer that's no more
  than three units from side to side, so it takes more than that to pull a stamp away.
- **The keys 1 to 5 squeeze wherever the sponge is,** and never stamp it.
- **The sponge can't be carried into the tap.** It stops beside or below it, and can be held in the
  stream, which runs off it. The tap eases off meanwhile, so that refill takes about 22 seconds and
  not 11. A dropper whose tip the sponge covers doesn't drip.
- **The droppers stop once the basin has 640,000 µL.**
- **A drop never jumps.** It moves less than four units in a step.
- **Water never spills.** Above the rim, clear glass stops it at both sides.
- **A press works the tap only on its brass,** pipe included, or within two units of that. The
  cursor shows the same area.
- **A press works the plug only over the plughole,** from height 83 down to 93. The cursor shows
  that area too.
- **Two units count as touching,** and drops mingle within 1.4.
- **The best and the sponge last only until a reload.**
- **Try again puts the sponge and the room back as they began.** The foam, knots, water, wet paint
  and dried spots are the same, the basin is plugged and full of clean water, and the drain and the
  paper are empty. Refills and Stamps are 0, and the verdict and the waiting orders are gone. A
  demonstration stops, and doesn't start again by itself. A press that's still down does nothing to
  the new try.
- **Every try of a sponge begins exactly alike,** so the same play gives the same verdict. The water
  never quite rests, so that means the same play at the same moments, to a sixtieth of a second.
- **Each try can set a record,** with three scoring stamps of its own, whatever happened in earlier
  ones. Trying again never changes your best by itself, or which sponge comes next, and there's no
  limit on tries.
- **New sponge, Try again and Watch ask first if the sponge is at stake.** It's at stake once you've
  taken hold of it or begun a refill in this try, unless the demonstration has helped with the try,
  it has had three stamps, or its latest stamp was clean. The panel says what would be lost, and
  play goes on. The same order again within four seconds is carried out. Any other order, a press in
  the room or the end of those seconds withdraws the question, and a key that's held down doesn't
  answer it. They're real seconds, even if the world is running slowly. A key takes hold only once
  the hand gets there, and an order that does nothing because the pointer is down still withdraws
  the question. A double click is two presses. Stamp never asks, even for a third stamp.
- **A question is always in sight,** with or without the GPU. It floats by the buttons without moving
  or covering them, or at the top of the panel if they're scrolled away. No tooltip shows meanwhile.
- **While the GPU is lost the world is paused,** but orders and presses still count.

These are proved, apart from the gaps that each names and the three that follow the list:
- **Nothing is made or lost.** For water and for each pigment, wet or dried, what's in the sponge,
  the basin, the drain and the paper always adds up to what was supplied. So do the totals that are
  given to the panel.
- **Clean water comes only from a counted refill.** Once a try has begun, only the tap and a pressed
  dropper add anything. The tap gives clean water, and a dropper always gives 250 grains to the
  microliter. The tap runs only in a refill, after the plug has been out, and each refill is counted
  once. That the basin empties first, and how far it's filled, are only tested.
- **Water from the tap or a dropper never starts inside the sponge.** That's checked for every drop,
  and it's proved that they can't add one without the check.
- **A press starts a refill only if it's on the tap.** The only orders that start one are Refill,
  and Watch as it starts the demonstration. That the hand never presses the tap while it carries out
  another order is only tested.
- **Only a press on the plug's own area, its order or a refill pulls the plug.** That the hand never
  presses it while it carries out another order is only tested.
- **A press works the tap or the plug only as it goes down,** however long it's held and wherever
  it's dragged. Until you let go, the hand makes no moves for an order or the demonstration. That a
  new press does work them is only tested.
- **One press never throws away a sponge that's at stake, starts it over, or hands it to the
  demonstration.** The first press only asks, and leaves the room and the waiting orders alone. It
  takes the same order again, with no other order or new press between. With nothing at stake, once
  is enough. Deciding what's at stake, that each order has its own question, timing the four seconds
  and ignoring a held key are only tested.
- **Every try of a sponge that you start begins exactly alike,** whether by Try again or by New
  sponge. The plug is in, the paper is blank, and there's no refill, stamp, waiting order or help.
  Trying again changes neither your best nor which sponge is next. The opening figures, and that the
  same play then ends with the same verdict and table, are only tested.
- **A pore gives up the mixture that it holds,** and so does a drop or a patch of paper. Each pour
  moves the water that's asked for, or all that there is, with each pigment at the giver's strength,
  to the nearest grain. It changes only the giver and the taker, and never moves dried paint. No pore
  or drop holds wet paint without water.
- **Dried paint leaves a pore only by kneading or by a stamp,** and never grows. What's kneaded
  loose goes into that pore's own water. A stamp takes a tenth or nothing from each pore, nothing
  from one that has no water, and puts it only on the paper under that pore. How much kneading frees,
  and that a stamp misses no wet pore, are only tested.
- **A wrung sponge is still damp.** No squeezing or dripping takes it below a third of the water
  that it began with. Only a stamp can take it lower, and then it loses no more to squeezing or
  dripping until it has drunk past a third again.
- **Inside the sponge, liquid passes only between neighboring pores.** Only those on its skin trade
  with the basin, each through its own opening, or mouth, and never while a finger covers that.
- **A pore drinks only from drops that touch its mouth,** however the sponge is carried, tipped or
  dented. It gets all that it asks for, unless the touching drops that were found run dry. Finding
  them all is only tested.
- **A drop's water and paint are never mixed up with another drop's place,** and only the water's
  own motion moves it. That it never jumps, and that it comes out at its own pore's mouth, are only
  tested.
- **Drops mingle only within 1.4 units of each other.** That's checked on every trade, and it's
  proved that they can't mingle without the check.
- **A plugged basin loses nothing to the drain,** and an open one loses only the drops that have
  fallen through the plughole.
- **A stamp lands only when the sponge is at the paper.** Each pore wets only the paper under it,
  and a print bleeds only into a drier patch next door. That each stamp gets a fresh sheet is only
  tested, and so is that holding the sponge there does stamp it.
- **One press stamps only once,** however it moves, until the sponge has been off the sheet. That a
  trembling hand does get that one stamp is only tested.
- **No stamp lands while the hand is carrying out an order to squeeze.** That it does squeeze,
  wherever the sponge is, is only tested.
- **A verdict judges the sponge as it met the paper.** It goes by the paint that it held then, wet
  and dried together, and the refills so far. It says "Clean!" or "Masterful." exactly when no more
  than 5% of the starting paint is left, and rounds its percentage up to the next tenth. It never
  says "Masterful." after more than one refill, or for a stamp after the third. The rest of its
  wording is only tested.
- **Your best is the fewest refills for a clean stamp among the first three of an unaided try.**
  Such a stamp always counts, nothing else changes your best, and it never gets worse. Every stamp
  that takes anything from the sponge is counted, and only a new try starts the count of stamps or
  refills again.
- **The demonstration stops when you take over,** by a press or by an order, and doesn't start by
  itself after that.

Those proofs share three gaps:
- **Measuring is only tested.** That includes what counts as inside the sponge, on the tap, touching,
  near, at the paper, off the sheet, or under a pore or a finger. It also includes a pore's room, and
  where pores, their mouths and the plughole lie.
- **The page is only tested.** The proofs don't cover passing your presses and keys to the game, or
  showing its figures, questions and picture.
- **They say nothing about a step that panics.**

These are only tested:
- How much flows. A squeeze drives liquid out, a release draws it back, and no pore is left holding
  much more than its room.
- Where the dried paint is put, on 500 sponges, and that each spot has a key that frees 8 to 20% of
  it and none of the other, on 300. Twenty squeezes are tried on the first ten. On the first three,
  one refill is enough for a player who kneads, and the demonstration ends clean in three.
- Patient wringing gets close to that third, and leaves every pore damp. A sponge that's wrung out
  still dents, passes air, drinks when it's sunk and prints across its face.
- A pore draws air when no water touches it, and none when it's well under. Air isn't in the ledger.
- How the water, the sponge and the hand move, that water stays out of the sponge's outline, and
  how long a stamp takes to land.
- The sponge stays out of the tap, and slides around it without sticking or jumping. While it's held
  in the stream, no more than 50 drops are above height 22, and the refill ends within 30 seconds. A
  quick lift throws more of the basin's water than that into the air, there as anywhere, and it soon
  falls back.
- What a press or a key works, and which paint each dropper has. A press takes the sponge where it
  is, an order waits its turn, and there's a key for whatever the pointer can work.
- What's shown. The page's tests read the panel, and look in the picture for the water, the clouds,
  the foam, the pores (full, hollow and damp), the bubbles, the glove, the fittings, the glass, the
  droppers and the print, where the spots are the darkest part. The six buttons show their whole
  labels, without overlapping, on pages 1,280 and 390 pixels wide.
- A question is whole and uncovered in four windows from 320 to 1,280 pixels wide, scrolled to several
  places. It also shows with the GPU lost or never found, even after a press in the room.

It's a toy and not a measurement. Gravity is weak, and the colors make faint paint easier to see.
Dried paint prints darker than as much wet paint would, so that a knot isn't taken for a spot. It
has been drawn only on Chromium's software GPU.

## The code
It's in site/src, and all of it runs on the CPU except for draw/.

- **The rules** are mix, ledger, lattice and touch. The claims at the top of app say which code may
  move liquid outside the sponge.
- **The water** is about 6,000 drops, in water, which a grid keeps from being squashed, in current.
- **The sponge** has a shape in body, 242 pores in foam, and their flow and kneading in sponge. Its
  wet paint starts in stain, and its dried paint in spots.
- **tap** has the one shape of the brass that's drawn and pressed, and the space kept clear of it.
- **world** puts those together with the hand, the plumbing, the droppers and the paper. **game**
  adds the buttons' orders, the tries and the demonstration, which works the pointer through
  **routine**.
- **The page** is app, panel and session. **draw/picture** draws the room, with no images.

The panel uses Stet's look, icons, data table, tooltips and shortcuts, and its floating panel for the
question. It has no dialog or toast, since a verdict should stay beside the print without covering
it. Nor do those suit the question: a dialog would stop play, and a toast would be far from the
button that has to be pressed again, or in a small window on top of it.
