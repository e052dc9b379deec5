// A clean plan in the making. The pieces are loaded as the shop would load them, with the last to
// be lifted first, and each goes on top of a trailer that has a bay. So none is ever buried.
import ./cargoes { Cargo }
import ./clean { Cost }
import ./fleet { Kind }
import ./job { Job }
import ./kept { Stays }
import ./steel { Kg, Meters, Piece, Site }

// A piece, with its index in the lifting order and the kind of trailer that would be added for it.
pub data Item {
  index: Size,
  piece: Piece,
  kind: Size,
  // How many bays the kept trailers leave free at its lift, and how many stay free from then until
  // the lift of the item that's loaded before it.
  bays: Int,
  lasting_bays: Int,
}

// What there is to plan. `items` has the unloaded pieces that can be carried, in the order to load
// them.
pub data Shop { items: List<Item>, kinds: List<Kind>, site: Site }

// `job` has just the loads that are kept.
pub fn Shop.new(job: Job) -> Shop {
  (kinds, stays) = (fleet.kinds_of(job), Stays(job))
  var items = List<Item>(), lasting_bays: Int = job.site.bays
  for index, piece in reverse job.pieces {
    bays = job.site.bays - stays.at(index).size
    lasting_bays = min(lasting_bays, bays)
    if piece.place is not none { continue }
    kind = fleet.kind_to_add(piece, kinds) else continue
    items.push(Item { index, piece, kind, bays, lasting_bays })
    lasting_bays = bays
  }

  Shop { items, kinds, site: job.site }
}

// A cargo that can still be added to, with all that decides what may go on it next.
pub data Pile {
  cargo: Size,
  kind: Size,
  weight: Kg = 0,
  height: Size = 1,
  // How many pieces the top layer has, and how long one may be to lie beside them or over them.
  on_top: Int = 0,
  longest_beside: Meters,
  longest_over: Meters = 0,
  // Whether it's a special order that has yet to get a piece that calls for its kind.
  awaits_piece: Bool = false,
}

fn Pile.with_new_layer(self) -> Pile {
  Pile { ..self, height: @height + 1, on_top: 0, longest_beside: @longest_over, longest_over: 0 }
}

// Where a piece went. Drafts that began alike share their earlier placings.
pub data Placing { index: Size, pile: Pile, earlier: Frozen<Placing>? }

// `spare` has how many of each kind the job has that aren't used yet.
pub data Draft {
  piles: List<Pile> = [],
  spare: List<Int>,
  cost: Cost = Cost {},
  last: Frozen<Placing>? = none,
}

pub fn Draft.new(shop: Shop) -> Draft { Draft { spare: shop.kinds.map(kind => kind.empty) } }

// Whether each of its special orders has a piece that calls for it.
pub fn Draft.is_allowed(self) -> Bool { @piles.all(pile => not pile.awaits_piece) }

// Where the trailer for a new pile comes from.
pub data Offer { kind: Size, is_added: Bool }

// Returns each way to load one more piece, on a pile that's there or on one of these trailers. The
// order of the ways settles ties, so changing it changes plans.
pub fn Draft.ways_to_load(self, item: Item, offers: [Offer], shop: Shop) -> List<Draft> {
  if @piles.size > item.lasting_bays {
    return @ways_to_make_room(item.lasting_bays, 0)
      .flat_map(it => it.ways_to_load(item, offers, shop))
  }

  var ways = List<Draft>()
  for bay in 0..@piles.size { @add_ways_to_stack(item, bay, shop, edit ways) }
  for offer in offers { @add_ways_to_start(item, offer, shop, edit ways) }
  ways
}

// The piece may go in the top layer of the pile in this bay, or in a new layer over that.
fn Draft.add_ways_to_stack(self, item: Item, bay: Size, shop: Shop, edit ways: List<Draft>) {
  pile = @piles[bay]
  trailer = shop.kinds[pile.kind].trailer
  length = item.piece.length
  if pile.weight + item.piece.weight > trailer.max_weight or length > trailer.max_length { return }

  if pile.on_top < trailer.across and length <= pile.longest_beside {
    ways.push(@loading(item, pile, bay, shop))
  }

  if pile.height < trailer.max_layers and length <= pile.longest_over {
    ways.push(@loading(item, pile.with_new_layer(), bay, shop))
  }
}

// A new pile takes a free bay if there's one, and otherwise that of any pile that may be finished.
fn Draft.add_ways_to_start(self, item: Item, offer: Offer, shop: Shop, edit ways: List<Draft>) {
  if not shop.kinds[offer.kind].trailer.could_carry(item.piece) { return }
  if @piles.size < item.bays { return ways.push(@starting(item, offer, @piles.size, shop)) }
  for bay, pile in @piles {
    if not pile.awaits_piece { ways.push(@starting(item, offer, bay, shop)) }
  }
}

// Returns each way to finish piles, from this one on, until only so many are left. The kept
// trailers need the other bays.
fn Draft.ways_to_make_room(self, most: Int, from: Size) -> List<Draft> {
  if @piles.size <= most { return [self] }
  var ways = List<Draft>()
  for bay in from..@piles.size {
    if @piles[bay].awaits_piece { continue }
    var fewer = copy self
    fewer.piles.remove(bay)
    ways.append(fewer.ways_to_make_room(most, bay))
  }

  ways
}

// Starts a new pile with this piece. Any pile that had the bay is finished.
fn Draft.starting(self, item: Item, offer: Offer, bay: Size, shop: Shop) -> Draft {
  kind = shop.kinds[offer.kind]
  is_special = offer.is_added and kind.like is not none
  empty = Pile {
    cargo: @cost.carrying,
    kind: offer.kind,
    longest_beside: kind.trailer.max_length,
    awaits_piece: is_special,
  }

  var next = @loading(item, empty, bay, shop)
  next.cost.carrying += 1
  if offer.is_added { next.cost.added += 1 } else { next.spare[offer.kind] -= 1 }
  if is_special { next.cost.special_orders += 1 }
  next
}

// Puts a piece in the top layer of a pile, and that pile in a bay.
fn Draft.loading(self, item: Item, before: Pile, bay: Size, shop: Shop) -> Draft {
  pile = Pile {
    ..before,
    weight: before.weight + item.piece.weight,
    on_top: before.on_top + 1,
    longest_over: max(before.longest_over, item.piece.length + shop.site.overhang),
    awaits_piece: before.awaits_piece and item.kind != before.kind,
  }

  var next = Draft { ..self, last: Frozen.of(Placing { index: item.index, pile, earlier: @last }) }
  if bay < @piles.size { next.piles[bay] = pile } else { next.piles.push(pile) }
  next
}

pub fn Draft.cargoes(self) -> List<Cargo> {
  var cargoes = List<Cargo>()
  if @last is some(placing) { placing.gather(edit cargoes) }
  cargoes
}

fn Placing.gather(self, edit cargoes: List<Cargo>) {
  if @earlier is some(placing) { placing.gather(edit cargoes) }
  if @pile.cargo == cargoes.size { cargoes.push(Cargo { kind: @pile.kind, layers: [] }) }
  edit layers = cargoes[@pile.cargo].layers
  if @pile.height > layers.size { layers.push([]) }
  layers[@pile.height - 1].push(@index)
}
