# Squeezing a Full Sponge

A sponge is cut open in a basin, with three paints soaked into its heart. Squeeze it and its pores
drive their water into their neighbors, and out into the basin as clouds. Let go and it drinks
whatever touches it: clean water, its own cloud, or air. Rinse it down to 5% of its paint in as few
refills as you can, and stamp it on the paper to see the parts that your fingers never flushed.

    stet run     # serves it at http://127.0.0.1:8080, for a browser that has WebGPU
    stet prove   # proves the claims
    stet test    # runs the tests, some of them in Chromium

## What you can do
- **Hold** the pointer still on the sponge to squeeze it there, and **drag** to carry it.
- Hold it over the **paper** to stamp it. Each stamp gets a fresh sheet and a verdict.
- Press the **plug** to drain the basin, and the **tap** to drain and refill it.
- Hold a **dropper** to add paint, and drag through the water to stir it.
- Press **Watch**, or touch nothing for nine seconds, and the hand plays by itself.

The panel has buttons and keys for a whole game, and shows where all the water and paint are. The
demonstration takes three refills, which you can beat. Your best lasts until the page is reloaded,
and a sponge that the demonstration has helped with doesn't count, as the panel says when you take
over.

The paper is for finding out what's left, so only a sponge's first three stamps can set a record or
be called "Masterful." Later ones still print and are judged. A stamp counts when it lands, and only
a new sponge starts the count again.

Nothing gets in or out under a finger, so move along the sponge. Wring it into the open drain before
a refill: patient wringing gets it down to a third of its starting water, but no lower, and that
dampness holds paint. Each sponge has two firm knots, which keep their paint long after the rest is
clean.

## The rules
Water is counted in whole microliters, and each pigment in whole grains. All of it is in one
`Ledger`, which only its own methods can change.

These are proved:
- **Nothing is made or lost.** For water and for each pigment, what's in the sponge, the basin, the
  drain and the paper always adds up to what was supplied. So do the totals that are given to the
  panel. Once a sponge is set up, only the tap and the droppers can add to the supply.
- **A pore gives up the mixture that it holds.** Every pour, from a pore, a drop or a patch of
  paper, moves the water that's asked for, or all that there is. It carries each pigment at the
  giver's own strength, to the nearest grain, and changes only the giver and the taker.
- **A wrung sponge is still damp.** No squeezing or dripping takes it below a third of the water
  that it began with. Only a stamp can take it lower, and then it loses no more to squeezing or
  dripping until it has drunk past a third again.
- **Inside the sponge, liquid passes only between neighbors,** and only the pores on its skin trade
  with the basin.
- **A pore draws loose water only from drops that touch it,** which means within two units of its
  mouth, where a pore is 2.2 wide. It gets all that it asks for unless the touching drops that it's
  offered run dry. Where the mouth and the drops are, and finding the drops to offer, are only
  tested.
- **Your best changes only for a clean stamp that's among the first three of a sponge that you
  rinsed unaided.** Such a stamp always counts, and the best never gets worse. No later stamp is
  called "Masterful," and every stamp that takes anything from the sponge is counted. That a verdict
  is given the right paint and refills, and that the demonstration stops when you take over, are
  only tested.
- The percentage in a verdict is 5.0 or less exactly when the sponge counts as clean.

These are only tested:
- How much flows. A squeeze drives liquid out, a release draws it back, and no pore is left holding
  much more than its room.
- Patient wringing gets close to that third, and leaves every pore damp. A sponge that's wrung out
  still dents, passes air, drinks when it's sunk and prints across its face.
- A sponge draws air when it's out of the water, and none when it's under. Air isn't in the ledger.
- A stamp wets the paper that's under each pore, and a plugged basin loses nothing to the drain.
- How the water, the sponge and the hand move, when a stamp lands, and the count of refills.
- What's shown. The page's tests read the panel, and look in the picture for the water, the clouds,
  the foam, the pores (full, hollow and damp), the bubbles, the glove, the fittings, the droppers
  and the print.

It's a toy and not a measurement. Gravity is weak, a splash can't leave by the basin's sides, and
the colors make faint paint easier to see. It has been drawn only on Chromium's software GPU.

## The code
It's in site/src, and all of it runs on the CPU except for draw/.

- **The rules** are mix, ledger, lattice and touch.
- **The water** is about 6,000 drops, in water, which a grid keeps from being squashed, in current.
- **The sponge** has a shape in body, 242 pores in foam, and their flow in sponge.
- **world** puts those together with the hand, the plumbing, the droppers and the paper. **game**
  adds the buttons' orders and the demonstration, which works the pointer through **routine**.
- **The page** is app, panel and session. **draw/picture** draws the room, with no images.

The panel uses Stet's look, icons, data table, tooltips and shortcuts. It has no dialog or toast,
since a verdict should stay beside the print without covering it.
