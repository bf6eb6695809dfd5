// The rule that a sponge draws only from what's touching it.
import ./lattice { PoreId, is_on_skin, pore_count }
import ./ledger { Ledger }
import ./room { Point }
import ./water { Drop }

// A drop touches a pore if it's this near to the pore's mouth. That's less than one pore's width.
pub const reach = 2.0

pub fn touches(mouth: Point, drop: Drop) -> Bool {
  (across, down) = (drop.at.x - mouth.x, drop.at.y - mouth.y)
  across * across + down * down <= reach * reach
}

// Draws up to `wanted` microliters into a pore, trying the `offered` drops in order.
pub fn draw_in(
  edit ledger: Ledger,
  pore: PoreId,
  mouth: Point,
  drops: [Drop],
  offered: [Size],
  wanted: Size,
) {
  proved require is_on_skin(pore)
  require drops.size == ledger.drops.size
  spec had = (old ledger).pores[pore].water

  claim ledger.serials == (old ledger).serials
  claim ledger.drops.size == drops.size
  claim every k in 0..drops.size {
    touches(mouth, drops[k]) or ledger.drops[k] == (old ledger).drops[k]
  }

  claim every other in 0..pore_count {
    other == pore or ledger.pores[other] == (old ledger).pores[other]
  }

  claim ledger.supplied == (old ledger).supplied and ledger.drain == (old ledger).drain
  claim ledger.patches == (old ledger).patches and ledger.old_sheets == (old ledger).old_sheets

  // It gets all that it wants, unless the offered drops that touch it run dry.
  claim had <= ledger.pores[pore].water <= had + wanted
  claim ledger.pores[pore].water == had + wanted
    or every k in offered { not touches(mouth, drops[k]) or ledger.drops[k].water == 0 }

  var missing = wanted
  for turn, k in offered {
    invariant ledger.pores[pore].water + missing == had + wanted
    invariant missing == 0 or every tried in offered[..turn] {
      not touches(mouth, drops[tried]) or ledger.drops[tried].water == 0
    }

    if not touches(mouth, drops[k]) { continue }
    sip = min(missing, ledger.drops[k].water)
    ledger.soak_up(pore, k, sip)
    missing -= sip
  }
}
