// Finds a cheapest clean plan by trying every way to load a job, which only suits a small one.
import ./draft { Draft, Item, Offer, Shop }
import ./fleet

pub fn find(shop: Shop) -> Draft {
  var best: Draft? = none
  finish(Draft(shop), shop.items, shop, edit best)
  best else panic("each piece can have a trailer to itself")
}

// Tries each way to load the rest. A draft's cost never falls, so one that's no cheaper than the
// best is given up.
fn finish(begun: Draft, rest: [Item], shop: Shop, edit best: Draft?) {
  if best is some(found) and found.cost <= begun.cost { return }
  if rest.is_empty() {
    if begun.is_allowed() { best = begun }
    return
  }

  var offers = List<Offer>()
  for kind, spare in begun.spare {
    if spare > 0 { offers.push(Offer { kind, is_added: false }) }
    may_add = if kind == fleet.usual { spare == 0 } else { rest.any(item => item.kind == kind) }
    if may_add { offers.push(Offer { kind, is_added: true }) }
  }

  for next in begun.ways_to_load(rest[0], offers, shop) { finish(next, rest[1..], shop, edit best) }
}
