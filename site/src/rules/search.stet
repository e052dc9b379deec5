// Plans a job of any size, a piece at a time. It's a beam search: each piece is loaded in every way
// onto the drafts that look best so far, and the other drafts are dropped.
import ./cheapest
import ./clean { Cost }
import ./draft { Draft, Item, Offer, Shop }
import ./fleet
import ./job { Job }
import ./outlook { Outlook, whole }
import ./packing { could_carry }
import ./plans { Plan }
import ./steel { Meters }

// A job that's no larger than this is searched in full.
const small_job_pieces = 6
const small_job_kinds = 3

// How many kinds of the job's spare trailers are tried for a new pile, besides the usual kind.
const spare_kinds_tried = 3

// `drafts` have the first `done` of the shop's items, and the most promising comes first.
pub type Search { start: Job, shop: Shop, done: Size, drafts: List<Draft> }

pub fn Search.new(start: Job) -> Search {
  shop = Shop(start)
  if shop.items.size <= small_job_pieces and shop.kinds.size <= small_job_kinds {
    return Search { start, done: shop.items.size, drafts: [cheapest.find(shop)], shop }
  }

  Search { start, done: 0, drafts: [Draft(shop)], shop }
}

// Places up to this many more pieces, and returns how many are left.
pub fn Search.advance(edit self, count: Size) -> ignorable Int {
  for _ in 0..min(count, @shop.items.size - @done) {
    rest = @shop.items[@done..]
    @drafts = ranked(with_next_piece(@drafts, rest, @shop), rest[1..], @shop)
    @done += 1
  }

  @shop.items.size - @done
}

// Places any pieces that are left, and returns the cheapest plan that was found.
pub fn Search.finish(edit self) -> Plan {
  @advance(@shop.items.size)
  Plan(@start, @drafts[0].cargoes())
}

fn with_next_piece(drafts: [Draft], rest: [Item], shop: Shop) -> List<Draft> {
  // The work is set by the job and not by a clock, so that it always gets the same plan. A draft
  // takes longer to make if there are many kinds.
  enough = 50_000 / (50 + shop.kinds.size)
  kinds = roomiest_first(rest, shop)
  var made = List<Draft>(), seen = Set<Shape>()
  for draft in drafts {
    if made.size > enough { break }
    shape = shape_of(draft, shop)
    if seen.has(shape) { continue }
    seen.add(shape)
    made.append(draft.ways_to_load(rest[0], offers_for(draft, kinds, rest[0]), shop))
  }

  made
}

// Returns the kinds that could carry the next piece, other than the usual one.
fn roomiest_first(rest: [Item], shop: Shop) -> List<Size> {
  ahead = Outlook(rest)
  var kinds = List<Size>()
  for at, kind in shop.kinds {
    if at != fleet.usual and could_carry(kind.trailer, rest[0].piece) { kinds.push(at) }
  }

  kinds.sorted_by(at => -ahead.room_on(shop.kinds[at].trailer))
}

fn offers_for(draft: Draft, kinds: [Size], item: Item) -> List<Offer> {
  var offers = List<Offer>()
  for kind in kinds {
    if offers.size == spare_kinds_tried { break }
    if draft.spare[kind] > 0 { offers.push(Offer { kind, is_added: false }) }
  }

  offers.push(Offer { kind: fleet.usual, is_added: draft.spare[fleet.usual] == 0 })
  if item.kind != fleet.usual { offers.push(Offer { kind: item.kind, is_added: true }) }
  offers
}

// Drafts of one shape have much the same future, so only the best of them is gone on with.
data Shape { cost: Cost, spare: List<Int>, tops: List<Top> }
data Top { kind: Size, height: Size, on_top: Int, beside: Meters, over: Meters, sixteenths: Int }
Top is Ordered

fn shape_of(draft: Draft, shop: Shop) -> Shape {
  var tops = List<Top>()
  for pile in draft.piles {
    trailer = shop.kinds[pile.kind].trailer
    beside: Meters = if pile.on_top < trailer.across { pile.longest_beside } else { 0 }
    over: Meters = if pile.height < trailer.max_layers { pile.longest_over } else { 0 }
    if beside == 0 and over == 0 { continue }
    sixteenths = pile.weight.units * 16 / trailer.max_weight.units
    tops.push(Top {
      kind: pile.kind,
      height: pile.height,
      on_top: pile.on_top,
      beside,
      over,
      sixteenths,
    })
  }

  Shape { cost: draft.cost, spare: draft.spare, tops: tops.sorted() }
}

fn ranked(drafts: [Draft], rest: [Item], shop: Shop) -> List<Draft> {
  ahead = Outlook(rest)
  var ranks = List<(Int, Int, Cost, Size)>()
  for at, draft in drafts {
    // Not all of the room that's left will be used.
    room = draft.piles.sum(pile => ahead.room_over(pile, shop.kinds[pile.kind].trailer)) * 4 / 5
    ranks.push((draft.cost.special_orders, draft.cost.carrying * whole - room, draft.cost, at))
  }

  ranks.sorted().map(rank => drafts[rank.3])
}
