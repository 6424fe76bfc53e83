// An easier puzzle, in which each word covers all that it ever could, whatever has been poured.
// If that can't be done in some number of pours, neither can the real one.
import ./mask { Mask }

// A tile, the flows that cover it, and all the tiles that can share a pour with it.
data Need { tile: Mask, flows: List<Mask>, mates: Mask }

// The tiles that are hardest to cover come first.
pub type Cover { needs: List<Need> }

pub fn Cover.of(flows: [Mask]) -> Cover {
  widest = mask.widest(flows)
  var needs = List<Need>()
  for place in 0..64 {
    need = need_of(u64(1) <<% place, widest)
    if not need.flows.is_empty() { needs.push(need) }
  }

  Cover { needs: needs.sorted_by(need => need.flows.size) }
}

fn need_of(tile: Mask, all_flows: [Mask]) -> Need {
  flows = all_flows.filter(flow => flow & tile != 0)
  var mates: Mask = 0
  for flow in flows { mates |= flow }
  Need { tile, flows, mates }
}

pub fn Cover.allows(self, bare: Mask, pours: Int) -> Bool {
  if @least_pours(bare) > pours { return false }

  // Some pour has to cover the hardest tile, and it may as well be the first.
  for need in @needs {
    if need.tile & bare != 0 {
      for flow in need.flows {
        if @allows(bare & ~flow, pours - 1) { return true }
      }

      return false
    }
  }

  true
}

// Tiles that can't share a pour need one each.
fn Cover.least_pours(self, bare: Mask) -> Int {
  var left = bare, count = 0
  for need in @needs {
    if left == 0 { break }
    if need.tile & left != 0 {
      left &= ~need.mates
      count += 1
    }
  }

  count
}
