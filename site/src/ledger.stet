// Where every microliter of water and every grain of pigment is. Other modules decide what should
// flow, but they can only move it through these methods, so the rules here hold whatever they do.
import ./lattice { PoreId, are_neighbors, is_on_skin, pore_count }
import ./mix { Mix, Stuff, is_poured, is_share_of }

// Dried paint comes loose in millionths of what's left.
pub const million = 1_000_000

const nothing_dried: List<Mix> = List.filled(pore_count, Mix {})

// `drops` is the loose water, in the basin or falling into it. `patches` is the sheet of paper on
// the wall, and `old_sheets` is all that earlier sheets took. `supplied` is what the sponge began
// with, and all that has come from the tap and the droppers since. `starting_water` is the
// microliters that the sponge began with. `serials` has a number for each drop, which stays with
// it wherever it moves in the list. `dried` is the paint on each pore's walls, and `marks` is what
// a stamp has left of that on each patch. They're kept apart from the mixtures, so no pour moves
// them.
pub type Ledger {
  pub readonly pores: List<Mix>,
  pub readonly dried: List<Mix>,
  pub readonly drops: List<Mix> = [],
  pub readonly serials: List<Size> = [],
  pub readonly drops_made: Size = 0,
  pub readonly patches: List<Mix>,
  pub readonly marks: List<Mix>,
  pub readonly old_sheets: Mix = Mix {},
  pub readonly drain: Mix = Mix {},
  pub readonly supplied: Mix,
  starting_water: Size,
} where pores.size == pore_count and dried.size == pore_count and marks.size == patches.size
  // Each drop has a serial of its own.
  claim @serials.size == @drops.size
  claim @serials.all_distinct(serial => serial)
  claim every serial in @serials { serial < @drops_made }

  // Everything that was ever supplied is in the sponge, the basin, the drain or the paper.
  claim every stuff: Stuff {
    held(@pores, stuff)
        + held(@dried, stuff)
        + held(@drops, stuff)
        + @drain.amount_of(stuff)
        + held(@patches, stuff)
        + held(@marks, stuff)
        + @old_sheets.amount_of(stuff)
      == @supplied.amount_of(stuff)
  }

  // There's no wet pigment in the sponge or the basin without water to carry it.
  claim every pore in @pores { pore.is_wet_or_empty() }
  claim every drop in @drops { drop.is_wet_or_empty() }

  // Dried paint has no water in it, and never grows in any pore.
  claim every paint in @dried { paint.water == 0 }
  claim every method {
    every pore in 0..pore_count {
      every stuff: Stuff {
        @dried[pore].amount_of(stuff) <= (old @dried)[pore].amount_of(stuff)
      }
    }
  }

  // Only the paper can take the sponge below a third of the water that it began with, and nothing
  // else takes any from a sponge that's already below it.
  claim every method except [blot] {
    held(@pores, :water) >= held(old @pores, :water) or 3 * held(@pores, :water) >= @starting_water
  }

  claim every method { @starting_water == old @starting_water }

  // These are all the ways for each place to change, so a method that's added later can't be
  // another.
  claim every method except [seep, squeeze_out, soak_up, loosen, blot] { @pores == old @pores }
  claim every method except [loosen, rub_off] { @dried == old @dried }
  claim every method except [squeeze_out, soak_up, supply, mingle, drain_away] {
    @drops == old @drops and @serials == old @serials
  }
  claim every method except [blot, bleed, change_sheet] {
    @patches == old @patches and @old_sheets == old @old_sheets
  }
  claim every method except [rub_off, change_sheet] { @marks == old @marks }
  claim every method except [drain_away] { @drain == old @drain }
  claim every method except [supply] { @supplied == old @supplied }

spec fn held(mixes: [Mix], stuff: Stuff) -> Int { mixes.sum(mix => mix.amount_of(stuff)) }

spec fn grains_in(mixes: [Mix]) -> Int {
  held(mixes, :rose) + held(mixes, :indigo) + held(mixes, :teal)
}

// The grains of all three pigments that are in the sponge, wet or dried.
pub spec fn Ledger.paint_in_sponge(self) -> Int { grains_in(@pores) + grains_in(@dried) }

pub spec fn Ledger.dried_in_sponge(self) -> Int { grains_in(@dried) }

// Whether two lists are the same everywhere but at `a` and `b`.
pub spec fn differ_only_at(before: [Mix], after: [Mix], a: Int, b: Int) -> Bool {
  before.size == after.size
    and every k in 0..before.size { k == a or k == b or before[k] == after[k] }
}

pub fn Ledger.new(pores: [Mix], patch_count: Size, dried: [Mix] = nothing_dried) -> Ledger {
  require pores.size == pore_count and dried.size == pore_count
  proved require every pore in pores { pore.is_wet_or_empty() }
  proved require every paint in dried { paint.water == 0 }
  claim result.pores == pores and result.starting_water == held(pores, :water)
  claim result.dried == dried

  var supplied = mix.total(pores)
  supplied.add(mix.total(dried))
  Ledger {
    pores,
    dried,
    patches: List.filled(patch_count, Mix {}),
    marks: List.filled(patch_count, Mix {}),
    supplied,
    starting_water: supplied.water,
  }
}

// ## The sponge

pub fn Ledger.seep(edit self, from: PoreId, to: PoreId, amount: Size) {
  proved require are_neighbors(from, to)
  claim is_poured(((old @pores)[from], @pores[from]), ((old @pores)[to], @pores[to]), amount)
  claim differ_only_at(old @pores, @pores, from, to)
  claim identical(self, Ledger { ..old self, pores: @pores })

  part = @pores[from].draw_off(amount)
  @pores[to].add(part)
}

// Whether the sponge would still have a third of its starting water after losing this much.
pub fn Ledger.can_spare(self, amount: Size) -> Bool {
  3 * (@pores.sum(pore => pore.water) - amount) >= @starting_water
}

// Makes a new drop, at the end of the list, from what's in a pore.
pub fn Ledger.squeeze_out(edit self, pore: PoreId, amount: Size) {
  proved require is_on_skin(pore) and @can_spare(amount)
  claim @drops.size == old @drops.size + 1 and @drops[..old @drops.size] == old @drops
  claim is_poured(((old @pores)[pore], @pores[pore]), (Mix {}, @drops[old @drops.size]), amount)
  claim differ_only_at(old @pores, @pores, pore, pore)
  claim @serials == old @serials + [old @drops_made]
  claim identical(self, Ledger {
    ..old self,
    pores: @pores,
    drops: @drops,
    serials: @serials,
    drops_made: @drops_made,
  })

  part = @pores[pore].draw_off(amount)
  @drops.push(part)
  @serials.push(@drops_made)
  @drops_made += 1
}

pub fn Ledger.soak_up(edit self, pore: PoreId, drop: Size, amount: Size) {
  proved require is_on_skin(pore)
  require drop < @drops.size
  claim is_poured(((old @drops)[drop], @drops[drop]), ((old @pores)[pore], @pores[pore]), amount)
  claim differ_only_at(old @pores, @pores, pore, pore)
  claim differ_only_at(old @drops, @drops, drop, drop)
  claim identical(self, Ledger { ..old self, pores: @pores, drops: @drops })

  part = @drops[drop].draw_off(amount)
  @pores[pore].add(part)
}

// Turns some of a pore's dried paint into wet paint, in that pore's own water.
pub fn Ledger.loosen(edit self, pore: PoreId, millionths: Size) {
  proved require @pores[pore].water > 0 and millionths <= million
  claim every stuff: Stuff {
    had = (old @dried)[pore].amount_of(stuff)
    freed = had - @dried[pore].amount_of(stuff)
    is_share_of(freed, had, millionths, million)
      and @pores[pore].amount_of(stuff) == (old @pores)[pore].amount_of(stuff) + freed
  }

  claim differ_only_at(old @pores, @pores, pore, pore)
  claim differ_only_at(old @dried, @dried, pore, pore)
  claim identical(self, Ledger { ..old self, pores: @pores, dried: @dried })

  part = @dried[pore].scrape_off(millionths, million)
  @pores[pore].add(part)
}

// ## The basin

// Makes a new drop, at the end of the list. This is the only way that anything enters the world.
pub fn Ledger.supply(edit self, drop: Mix) {
  proved require drop.is_wet_or_empty()
  claim @drops == old @drops + [drop] and @serials == old @serials + [old @drops_made]
  claim every stuff: Stuff {
    @supplied.amount_of(stuff) == (old @supplied).amount_of(stuff) + drop.amount_of(stuff)
  }

  claim identical(self, Ledger {
    ..old self,
    drops: @drops,
    serials: @serials,
    drops_made: @drops_made,
    supplied: @supplied,
  })

  @drops.push(drop)
  @serials.push(@drops_made)
  @drops_made += 1
  @supplied.add(drop)
}

pub fn Ledger.mingle(edit self, from: Size, to: Size, amount: Size) {
  require from < @drops.size and to < @drops.size and from != to
  claim is_poured(((old @drops)[from], @drops[from]), ((old @drops)[to], @drops[to]), amount)
  claim differ_only_at(old @drops, @drops, from, to)
  claim identical(self, Ledger { ..old self, drops: @drops })

  part = @drops[from].draw_off(amount)
  @drops[to].add(part)
}

// Sends whatever is in a drop down the drain. The last drop takes its place in the list.
pub fn Ledger.drain_away(edit self, drop: Size) {
  require drop < @drops.size
  claim every stuff: Stuff {
    @drain.amount_of(stuff) == (old @drain).amount_of(stuff) + (old @drops)[drop].amount_of(stuff)
  }

  claim @drops == (old @drops).swap_removed(drop) and @serials == (old @serials).swap_removed(drop)
  claim identical(self, Ledger { ..old self, drops: @drops, serials: @serials, drain: @drain })

  gone = @drops.swap_remove(drop)
  _ = @serials.swap_remove(drop)
  @drain.add(gone)
}

// ## The paper

pub fn Ledger.blot(edit self, pore: PoreId, patch: Size, amount: Size) {
  require patch < @patches.size
  claim is_poured(
    ((old @pores)[pore], @pores[pore]),
    ((old @patches)[patch], @patches[patch]),
    amount,
  )
  claim differ_only_at(old @pores, @pores, pore, pore)
  claim differ_only_at(old @patches, @patches, patch, patch)
  claim identical(self, Ledger { ..old self, pores: @pores, patches: @patches })

  part = @pores[pore].draw_off(amount)
  @patches[patch].add(part)
}

// Shares a tenth of a pore's dried paint among the patches that are `under` it.
pub fn Ledger.rub_off(edit self, pore: PoreId, under: [Size]) {
  proved require @pores[pore].water > 0 and under.size > 0
  claim every stuff: Stuff {
    had = (old @dried)[pore].amount_of(stuff)
    taken = had - @dried[pore].amount_of(stuff)
    is_share_of(taken, had, 1, 10) and held(@marks, stuff) == held(old @marks, stuff) + taken
  }

  claim differ_only_at(old @dried, @dried, pore, pore)
  claim every patch in 0..@marks.size { under.has(patch) or @marks[patch] == (old @marks)[patch] }
  claim identical(self, Ledger { ..old self, dried: @dried, marks: @marks })

  part = @dried[pore].scrape_off(1, 10)
  mix.spread(part, under, edit @marks)
}

pub fn Ledger.bleed(edit self, from: Size, to: Size, amount: Size) {
  require from < @patches.size and to < @patches.size and from != to
  claim is_poured(
    ((old @patches)[from], @patches[from]),
    ((old @patches)[to], @patches[to]),
    amount,
  )
  claim differ_only_at(old @patches, @patches, from, to)
  claim identical(self, Ledger { ..old self, patches: @patches })

  part = @patches[from].draw_off(amount)
  @patches[to].add(part)
}

pub fn Ledger.change_sheet(edit self) {
  claim @patches == List.filled(old @patches.size, Mix {}) and @marks == @patches
  claim identical(self, Ledger {
    ..old self,
    patches: @patches,
    marks: @marks,
    old_sheets: @old_sheets,
  })

  @old_sheets.add(mix.total(@patches))
  @old_sheets.add(mix.total(@marks))
  @patches = List.filled(@patches.size, Mix {})
  @marks = List.filled(@marks.size, Mix {})
}

// ## The count

pub fn Ledger.loose_water(self) -> Int { @drops.sum(drop => drop.water) }

pub fn Ledger.dried_grains(self) -> Size {
  claim result == @dried_in_sponge()

  mix.total(@dried).pigment()
}

pub data Tally { sponge: Mix, basin: Mix, drain: Mix, paper: Mix, supplied: Mix }

pub fn Ledger.tally(self) -> Tally {
  claim every stuff: Stuff {
    result.sponge.amount_of(stuff) == held(@pores, stuff) + held(@dried, stuff)
      and result.basin.amount_of(stuff) == held(@drops, stuff)
      and result.paper.amount_of(stuff)
        == held(@patches, stuff) + held(@marks, stuff) + @old_sheets.amount_of(stuff)
  }

  claim result.drain == @drain and result.supplied == @supplied
  claim every stuff: Stuff {
    result.sponge.amount_of(stuff)
        + result.basin.amount_of(stuff)
        + result.drain.amount_of(stuff)
        + result.paper.amount_of(stuff)
      == result.supplied.amount_of(stuff)
  }

  var sponge = mix.total(@pores), paper = mix.total(@patches)
  sponge.add(mix.total(@dried))
  paper.add(mix.total(@marks))
  paper.add(@old_sheets)
  Tally { sponge, basin: mix.total(@drops), drain: @drain, paper, supplied: @supplied }
}
