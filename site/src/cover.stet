// An easier puzzle, in which each word covers all that it ever could, whatever has been poured.
// If that can't be done in some number of pours, neither can the real one.
import ./mask { Mask, is_within }

// A tile, the flows that cover it, and all the tiles that can share a pour with it.
data Need { tile: Mask, flows: List<Mask>, mates: Mask }

// The tiles that are hardest to cover come first.
pub type Cover { pub readonly flows: List<Mask>, needs: List<Need> }
  claim every need in @needs { misses_no_flow(@flows, need) }

pub fn Cover.of(flows: [Mask]) -> Cover {
  claim result.flows == flows

  widest = mask.widest(flows)
  var needs = List<Need>()
  for place in 0..64 {
    need = need_of(u64(1) <<% place, widest)
    proof wider_flows_will_do(flows, widest, need)
    if not need.flows.is_empty() { needs.push(need) }
  }

  Cover { flows, needs: needs.sorted_by(need => need.flows.size) }
}

fn need_of(tile: Mask, all_flows: [Mask]) -> Need {
  claim misses_no_flow(all_flows, result)

  flows = all_flows.filter(flow => flow & tile != 0)
  var mates: Mask = 0
  for at, flow in flows {
    invariant every done in flows[..at] { is_within(done, mates) }

    mates |= flow
  }

  Need { tile, flows, mates }
}

pub fn Cover.allows(self, bare: Mask, pours: Size) -> Bool {
  claim if can_cover(@flows, bare, pours) { result }

  if not @has_a_pour_for_each(bare, pours) { return false }

  // Some pour has to cover the hardest tile, and it may as well be the first.
  need = @needs.first_where(it => it.tile & bare != 0) else return true
  proof a_need_can_go_first(@flows, need, bare, pours)
  if pours == 0 { return false }
  for flow in need.flows {
    if @allows(bare & ~flow, pours - 1) { return true }
  }

  false
}

// Tiles that can't share a pour need one each.
fn Cover.has_a_pour_for_each(self, bare: Mask, pours: Size) -> Bool {
  claim if can_cover(@flows, bare, pours) { result }

  var left = bare, spare: Int = pours
  for need in @needs {
    // The pours that are spare have to cover all that the counted ones couldn't.
    invariant spare >= 0 and if can_cover(@flows, bare, pours) { can_cover(@flows, left, spare) }

    if left == 0 { break }
    if need.tile & left == 0 { continue }
    proof a_need_can_go_first(@flows, need, left, spare)
    if spare == 0 { return false }
    left &= ~need.mates
    spare -= 1
  }

  true
}

pub spec fn can_cover(flows: [Mask], bare: Mask, pours: Int) -> Bool {
  bare == 0 or (pours > 0 and any flow in flows { can_cover(flows, bare & ~flow, pours - 1) })
}

spec fn misses_no_flow(flows: [Mask], need: Need) -> Bool {
  every flow in flows {
    if flow & need.tile != 0 {
      is_within(flow, need.mates) and any wider in need.flows { is_within(flow, wider) }
    }
  }
}

proof fn wider_flows_will_do(flows: [Mask], widest: [Mask], need: Need) {
  require every flow in flows {
    any wider in widest { is_within(flow, wider) }
  }

  require misses_no_flow(widest, need)
  claim misses_no_flow(flows, need)
}

pub proof fn less_is_easier(flows: [Mask], bare: Mask, less: Mask, pours: Int) {
  require is_within(less, bare) and can_cover(flows, bare, pours)
  claim can_cover(flows, less, pours)

  if bare != 0 and flows.first_where(it => can_cover(flows, bare & ~it, pours - 1)) is some(flow) {
    less_is_easier(flows, bare & ~flow, less & ~flow, pours - 1)
  }
}

// One of the flows in a cover has this tile, and their order doesn't matter.
proof fn a_tile_can_go_first(flows: [Mask], tile: Mask, bare: Mask, pours: Int) {
  require tile & bare != 0 and can_cover(flows, bare, pours)
  claim any flow in flows {
    flow & tile != 0 and can_cover(flows, bare & ~flow, pours - 1)
  }

  if flows.first_where(it => can_cover(flows, bare & ~it, pours - 1)) is some(first)
      and first & tile == 0 {
    rest = bare & ~first
    a_tile_can_go_first(flows, tile, rest, pours - 1)
    if flows.first_where(it => it & tile != 0 and can_cover(flows, rest & ~it, pours - 2))
        is some(later) {
      prove (bare & ~later) & ~first == rest & ~later
      prove can_cover(flows, bare & ~later, pours - 1)
    }
  }
}

proof fn a_need_can_go_first(flows: [Mask], need: Need, bare: Mask, pours: Int) {
  require need.tile & bare != 0 and misses_no_flow(flows, need)
  claim if can_cover(flows, bare, pours) {
    pours > 0
      and can_cover(flows, bare & ~need.mates, pours - 1)
      and any flow in need.flows { can_cover(flows, bare & ~flow, pours - 1) }
  }

  if can_cover(flows, bare, pours) {
    a_tile_can_go_first(flows, need.tile, bare, pours)
    if flows.first_where(it => it & need.tile != 0 and can_cover(flows, bare & ~it, pours - 1))
        is some(flow) {
      less_is_easier(flows, bare & ~flow, bare & ~need.mates, pours - 1)
      if need.flows.first_where(it => is_within(flow, it)) is some(wider) {
        less_is_easier(flows, bare & ~flow, bare & ~wider, pours - 1)
      }
    }
  }
}
