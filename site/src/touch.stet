// The rule that a sponge draws only from what's touching it.
import ./body { Body }
import ./foam { Mouth }
import ./lattice { PoreId, pore_count }
import ./ledger { Ledger }
import ./room { Point }
import ./water { Drop, is_in_step }

// A drop touches a pore if it's this near to the pore's mouth. That's less than one pore's width.
pub const reach = 2.0

// Whether a drop touches a pore of a sponge that's placed and dented as `body` is.
pub spec fn touches(body: Body, pore: PoreId, drop: Drop) -> Bool {
  is_in_reach(body.place(foam.mouth_place(pore)), drop.at)
}

fn is_in_reach(mouth: Point, at: Point) -> Bool {
  (across, down) = (at.x - mouth.x, at.y - mouth.y)
  across * across + down * down <= reach * reach
}

// Draws up to `wanted` microliters through a mouth, trying the `offered` drops in order.
pub fn draw_in(
  edit ledger: Ledger,
  body: Body,
  mouth: Mouth,
  drops: [Drop],
  offered: [Size],
  wanted: Size,
) {
  proved require is_in_step(drops, ledger)
  spec pore = mouth.pore
  spec had = (old ledger).pores[pore].water

  claim is_in_step(drops, ledger)
  claim every k in 0..drops.size {
    touches(body, pore, drops[k]) or ledger.drops[k] == (old ledger).drops[k]
  }

  claim every other in 0..pore_count {
    other == pore or ledger.pores[other] == (old ledger).pores[other]
  }

  claim ledger.supplied == (old ledger).supplied and ledger.drain == (old ledger).drain
  claim ledger.patches == (old ledger).patches and ledger.old_sheets == (old ledger).old_sheets

  // It gets all that it wants, unless the offered drops that touch it run dry.
  claim had <= ledger.pores[pore].water <= had + wanted
  claim ledger.pores[pore].water == had + wanted or every k in offered {
    not touches(body, pore, drops[k]) or ledger.drops[k].water == 0
  }

  at = body.place(mouth.at)
  var missing = wanted
  for turn, k in offered {
    invariant ledger.pores[pore].water + missing == had + wanted
    invariant missing == 0 or every tried in offered[..turn] {
      not touches(body, pore, drops[tried]) or ledger.drops[tried].water == 0
    }

    if not is_in_reach(at, drops[k].at) { continue }
    sip = min(missing, ledger.drops[k].water)
    ledger.soak_up(mouth.pore, k, sip)
    missing -= sip
  }
}
