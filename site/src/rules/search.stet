// Plans a job of any size, a piece at a time. It's a beam search: each piece is loaded in every way
// onto the drafts that look best so far, and the other drafts are dropped.
import ./cargoes { use_spare_trailers }
import ./cheapest
import ./clean { Cost }
import ./draft { Draft, Item, Offer, Shop }
import ./fleet
import ./job { Job }
import ./kept { Scope }
import ./outlook { Outlook, horizon }
import ./plans { Plan }
import ./ranking
import ./steel { Meters }

// A job that's no larger than this is searched in full.
const small_job_pieces = 6
const small_job_kinds = 3

// How many kinds of trailer are tried for a new pile, besides the usual one.
const spare_kinds_tried = 3
const special_kinds_tried = 2

// `drafts` have the first `done` of the shop's items, and the most promising comes first.
pub type Search {
  start: Job,
  scope: Scope,
  breadth: Size,
  shop: Shop,
  done: Size,
  drafts: List<Draft>,
}

// `breadth` is about how many drafts are made for each piece. Doubling it seldom saves a trailer.
// If trailers are kept, first ask `obstacles.find` whether there's a clean plan to search for.
pub fn Search.new(start: Job, scope: Scope = :whole_job, breadth: Size = 5000) -> Search {
  shop = Shop(scope.kept_of(start))
  if shop.items.size <= small_job_pieces and shop.kinds.size <= small_job_kinds {
    return Search {
      start,
      scope,
      breadth,
      done: shop.items.size,
      drafts: [cheapest.find(shop)],
      shop,
    }
  }

  Search { start, scope, breadth, done: 0, drafts: [Draft(shop)], shop }
}

// Places up to this many more pieces, and returns how many are left.
pub fn Search.advance(edit self, count: Size) -> ignorable Int {
  for _ in 0..min(count, @shop.items.size - @done) {
    rest = @shop.items[@done..]
    @drafts = ranking.best_first(with_next_piece(@drafts, rest, @shop, @breadth), rest[1..], @shop)
    @done += 1
  }

  @shop.items.size - @done
}

// Places any pieces that are left, and returns the cheapest plan that was found.
pub fn Search.finish(edit self) -> Plan {
  @advance(@shop.items.size)
  allowed = @drafts.filter(draft => draft.is_allowed())
  best = allowed.min_by(draft => draft.cost) else panic("a draft that's allowed is never dropped")
  var cargoes = best.cargoes()
  use_spare_trailers(edit cargoes, @shop.kinds, @start.pieces)
  Plan(@start, cargoes, scope: @scope)
}

fn with_next_piece(drafts: [Draft], rest: [Item], shop: Shop, breadth: Size) -> List<Draft> {
  // The work is set by the job and not by a clock, so that it always gets the same plan. A draft
  // takes longer to make if there are many kinds.
  enough = breadth * 50 / (50 + shop.kinds.size)
  (kinds, orders) = (roomiest_first(rest, shop), special_orders_for(rest))
  var made = List<Draft>(), seen = Set<Shape>(), can_finish = false
  for draft in drafts {
    // A draft whose special order awaits its piece may come to nothing, but any other can be
    // finished.
    if made.size > enough and can_finish { break }
    if made.size > enough and not draft.is_allowed() { continue }
    shape = shape_of(draft, shop)
    if seen.has(shape) { continue }
    seen.add(shape)
    made.append(draft.ways_to_load(rest[0], offers_for(draft, kinds, orders), shop))
    if draft.is_allowed() { can_finish = true }
  }

  made
}

// Returns the kinds that could carry the next piece, other than the usual one.
fn roomiest_first(rest: [Item], shop: Shop) -> List<Size> {
  ahead = Outlook(rest)
  var kinds = List<Size>()
  for at, kind in shop.kinds {
    if at != fleet.usual and kind.trailer.could_carry(rest[0].piece) { kinds.push(at) }
  }

  kinds.sorted_by(at => -ahead.room_on(shop.kinds[at].trailer))
}

// A special order may be begun before the piece that calls for it.
fn special_orders_for(rest: [Item]) -> List<Offer> {
  var orders = List<Offer>()
  for item in rest[..min(rest.size, horizon)] {
    if orders.size == special_kinds_tried { break }
    order = Offer { kind: item.kind, is_added: true }
    if item.kind != fleet.usual and not orders.has(order) { orders.push(order) }
  }

  orders
}

fn offers_for(draft: Draft, kinds: [Size], orders: [Offer]) -> List<Offer> {
  var offers = List<Offer>()
  for kind in kinds {
    if offers.size == spare_kinds_tried { break }
    if draft.spare[kind] > 0 { offers.push(Offer { kind, is_added: false }) }
  }

  offers.push(Offer { kind: fleet.usual, is_added: draft.spare[fleet.usual] == 0 })
  offers.extend(orders)
  offers
}

// Drafts of one shape have much the same future, so only the best of them is gone on with.
data Shape { cost: Cost, spare: List<Int>, is_allowed: Bool, tops: List<Top> }
data Top { kind: Size, height: Size, on_top: Int, beside: Meters, over: Meters, sixteenths: Int }
Top is Ordered

fn shape_of(draft: Draft, shop: Shop) -> Shape {
  var tops = List<Top>()
  for pile in draft.piles {
    trailer = shop.kinds[pile.kind].trailer
    beside: Meters = if pile.on_top < trailer.across { pile.longest_beside } else { 0 }
    over: Meters = if pile.height < trailer.max_layers { pile.longest_over } else { 0 }
    if beside == 0 and over == 0 { continue }
    sixteenths = pile.weight.units * 16 / trailer.max_weight.units
    tops.push(Top {
      kind: pile.kind,
      height: pile.height,
      on_top: pile.on_top,
      beside,
      over,
      sixteenths,
    })
  }

  Shape {
    cost: draft.cost,
    spare: draft.spare,
    is_allowed: draft.is_allowed(),
    tops: tops.sorted(),
  }
}
