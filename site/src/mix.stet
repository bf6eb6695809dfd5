// Water with paint in it, counted in whole numbers so that nothing is ever lost to rounding.

pub type Stuff = water | rose | indigo | teal

// Water is counted in microliters. Pigment is counted in grains, which take up no room.
pub data Mix { water: Size = 0, rose: Size = 0, indigo: Size = 0, teal: Size = 0 }

pub fn Mix.amount_of(self, stuff: Stuff) -> Size {
  match stuff {
    :water => @water
    :rose => @rose
    :indigo => @indigo
    :teal => @teal
  }
}

// A claim counts pigment with this, since it can't overflow.
pub spec fn Mix.grains(self) -> Int { @rose + @indigo + @teal }

pub fn Mix.pigment(self) -> Size {
  claim result == @grains()

  @rose + @indigo + @teal
}

pub spec fn Mix.is_wet_or_empty(self) -> Bool { @water > 0 or self == Mix {} }

pub fn Mix.add(edit self, other: Mix) {
  claim every stuff: Stuff {
    @amount_of(stuff) == (old self).amount_of(stuff) + other.amount_of(stuff)
  }

  @water += other.water
  @rose += other.rose
  @indigo += other.indigo
  @teal += other.teal
}

// Whether `part` has each pigment at the strength that `whole` has it, to the nearest grain.
pub spec fn is_sample_of(part: Mix, whole: Mix) -> Bool {
  every stuff: Stuff {
    error = part.amount_of(stuff) * whole.water - whole.amount_of(stuff) * part.water
    part.amount_of(stuff) <= whole.amount_of(stuff) and -whole.water <= 2 * error <= whole.water
  }
}

// Takes out `wanted` microliters, or all that there is, with the pigment that's in them.
pub fn Mix.draw_off(edit self, wanted: Size) -> Mix {
  claim result.water == min(wanted, old @water)
  claim is_sample_of(result, old self)
  claim every stuff: Stuff {
    @amount_of(stuff) + result.amount_of(stuff) == (old self).amount_of(stuff)
  }

  // Pigment can't leave without water to carry it, or stay behind when all the water has gone.
  claim if wanted == 0 { result == Mix {} }
  claim if wanted > 0 and @water == 0 { self == Mix {} }

  if wanted == 0 { return Mix {} }
  if wanted >= @water { return replace(edit self, Mix {}) }
  part = Mix {
    water: wanted,
    rose: share(@rose, wanted, @water),
    indigo: share(@indigo, wanted, @water),
    teal: share(@teal, wanted, @water),
  }

  @water -= part.water
  @rose -= part.rose
  @indigo -= part.indigo
  @teal -= part.teal
  part
}

// Whether `taken` is `part` in `whole` of `grains`, to the nearest grain.
pub spec fn is_share_of(taken: Int, grains: Int, part: Int, whole: Int) -> Bool {
  -whole <= 2 * (taken * whole - grains * part) <= whole
}

// Takes out `part` in `whole` of each pigment, from paint that has no water to carry it.
pub fn Mix.scrape_off(edit self, part: Size, whole: Size) -> Mix {
  proved require @water == 0 and part <= whole and whole > 0
  claim every stuff: Stuff {
    is_share_of(result.amount_of(stuff), (old self).amount_of(stuff), part, whole)
      and @amount_of(stuff) + result.amount_of(stuff) == (old self).amount_of(stuff)
  }

  taken = Mix {
    rose: share(@rose, part, whole),
    indigo: share(@indigo, part, whole),
    teal: share(@teal, part, whole),
  }

  @rose -= taken.rose
  @indigo -= taken.indigo
  @teal -= taken.teal
  taken
}

// This rounds to the nearest grain. Rounding down would leave faint paint stuck where it is.
fn share(grains: Size, part: Size, whole: Size) -> Size {
  proved require part <= whole and whole > 0
  claim result <= grains
  claim -whole <= 2 * (result * whole - grains * part) <= whole

  (2 * grains * part + whole) / (2 * whole)
}

// Shares out dried paint evenly, on top of what's in `mixes` at these places.
pub fn spread(paint: Mix, places: [Size], edit mixes: [Mix]) {
  proved require paint.water == 0 and places.size > 0
  claim every stuff: Stuff {
    mixes.sum(mix => mix.amount_of(stuff))
      == (old mixes).sum(mix => mix.amount_of(stuff)) + paint.amount_of(stuff)
  }

  claim every k in 0..mixes.size {
    mixes[k].water == (old mixes)[k].water and (places.has(k) or mixes[k] == (old mixes)[k])
  }

  var rest = paint
  for turn, place in places {
    invariant turn < places.size or rest == Mix {}
    invariant every stuff: Stuff {
      mixes.sum(mix => mix.amount_of(stuff)) + rest.amount_of(stuff)
        == (old mixes).sum(mix => mix.amount_of(stuff)) + paint.amount_of(stuff)
    }

    mixes[place].add(rest.scrape_off(1, places.size - turn))
  }
}

pub fn total(mixes: [Mix]) -> Mix {
  claim every stuff: Stuff {
    result.amount_of(stuff) == mixes.sum(mix => mix.amount_of(stuff))
  }

  var sum = Mix {}
  for mix in mixes { sum.add(mix) }
  sum
}

// Whether the taker gained just what the giver lost, and that was `wanted` microliters (or all that
// the giver had) of the giver's own mixture. Each pair is a mixture before and after.
pub spec fn is_poured(giver: (Mix, Mix), taker: (Mix, Mix), wanted: Int) -> Bool {
  water = min(wanted, giver.0.water)
  giver.1.water == giver.0.water - water and every stuff: Stuff {
    lost = giver.0.amount_of(stuff) - giver.1.amount_of(stuff)
    error = lost * giver.0.water - giver.0.amount_of(stuff) * water
    lost >= 0
      and -giver.0.water <= 2 * error <= giver.0.water
      and taker.1.amount_of(stuff) == taker.0.amount_of(stuff) + lost
  }
}
