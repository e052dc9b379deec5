// Which drafts a search should go on with.
//
// Saving trailers now can cost a special order later, if it uses up one that a long or heavy piece
// will need. So a draft is only compared with those that have been as sparing of such trailers.
import ./clean { Cost }
import ./draft { Draft, Item, Shop }
import ./fleet
import ./outlook { Outlook, whole }

// How far back a draft is put for each special order that it has made.
const order_handicap = whole / 2

// These two are compared field by field, and lower is better. `at` is the draft's place in its
// list, so drafts that tie stay in their order.
data Guess { shortage: Int, spent: Int, at: Size }
Guess is Ordered

data Rank { behind: Int, shortage: Int, cost: Cost, at: Size }
Rank is Ordered

pub fn best_first(drafts: [Draft], rest: [Item], shop: Shop) -> List<Draft> {
  (ahead, demands) = (Outlook(rest), demands_of(rest, shop))
  guesses = List.filled_by(drafts.size, at => Guess {
    shortage: shortage(drafts[at], demands, shop),
    spent: trailers_spent(drafts[at], ahead, shop),
    at,
  })

  // The most sparing come first. So `least_spent` is the least of any draft that's as sparing as
  // this one, and a draft is behind by what it has spent over that.
  var ranks = List<Rank>(), least_spent = Int.max_value()
  for guess in guesses.sorted() {
    least_spent = min(least_spent, guess.spent)
    cost = drafts[guess.at].cost
    behind = guess.spent - least_spent + cost.special_orders * order_handicap
    ranks.push(Rank { behind, shortage: guess.shortage, cost, at: guess.at })
  }

  ranks.sorted().map(rank => drafts[rank.at])
}

// The trailers that a draft has begun, less most of the room on them, since not all of it will be
// used.
fn trailers_spent(draft: Draft, ahead: Outlook, shop: Shop) -> Int {
  room = draft.piles.sum(pile => ahead.room_over(pile, shop.kinds[pile.kind].trailer))
  draft.cost.carrying * whole - room * 4 / 5
}

// The pieces still to come that a kind could carry, and the usual kind couldn't.
data Demand { kind: Size, count: Int, ahead: Outlook }

fn demands_of(rest: [Item], shop: Shop) -> List<Demand> {
  awkward = rest.filter(item => item.kind != fleet.usual)
  var demands = List<Demand>()
  for at, kind in shop.kinds {
    items = awkward.filter(item => kind.trailer.could_carry(item.piece))
    if not items.is_empty() {
      demands.push(Demand { kind: at, count: items.size, ahead: Outlook(items) })
    }
  }

  demands
}

// How far a draft is from having a spare trailer for each of those pieces. A special order counts
// double, so that it outweighs the room that it brings. Only a kind's roomiest pile counts, or
// drafts would tie up every bay with them.
fn shortage(draft: Draft, demands: [Demand], shop: Shop) -> Int {
  var short = 2 * whole * draft.cost.special_orders
  for demand in demands {
    var room = 0
    for pile in draft.piles {
      if pile.kind != demand.kind { continue }
      room = max(room, demand.ahead.room_over(pile, shop.kinds[pile.kind].trailer))
    }

    short += max(0, (demand.count - draft.spare[demand.kind]) * whole - room)
  }

  short
}
