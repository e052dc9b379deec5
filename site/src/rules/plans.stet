// Turns the cargoes that a search proposes into a loaded job. The search needs no proof, since
// only a clean job can become a Plan.
import ./cargoes { Cargo }
import ./clean { Cost, has_no_faults, loads_all_it_can, unloads_directly }
import ./faults { is_fault }
import ./fleet { SpecialOrder, adds_usual_or_listed, keeps_its_trailers, keeps_its_usual_kind }
import ./job { Job, is_same_setup, is_same_steel }
import ./kept { Scope, keeps_its_loads }
import ./steel { Place, Trailer }
import ./steps { delivery_number }
import ./unloading

// `job` is `start`, with the pieces in `scope` loaded afresh.
pub type Plan {
  pub readonly start: Job,
  pub readonly scope: Scope,
  pub readonly job: Job,
  pub readonly orders: List<SpecialOrder>,
}
  claim is_same_steel(@job.pieces, @start.pieces) and keeps_its_trailers(@job, @start)
  claim @job.trailers.size >= @start.trailers.size
  claim adds_usual_or_listed(@job, @start, @orders) and keeps_its_usual_kind(@job, @start)
  claim unloads_directly(@job)
  claim has_no_faults(@job)
  claim loads_all_it_can(@job, @start)
  claim if @scope == :only_unloaded { keeps_its_loads(@job, @start) }

// Whether a job has the steel and the trailers that it had, with perhaps more trailers.
spec fn has_only_added_trailers(now: Job, was: Job) -> Bool {
  is_same_steel(now.pieces, was.pieces)
    and keeps_its_trailers(now, was)
    and now.trailers.size >= was.trailers.size
}

pub fn Plan.new(start: Job, cargoes: [Cargo], scope: Scope = :whole_job) -> Plan {
  claim identical(result.start, start) and result.scope == scope

  settled = scope.kept_of(start)
  var job = copy settled, orders = List<SpecialOrder>()

  // Each new trailer gets the lowest number that's free, so this order sets their numbers. The
  // special orders come first, starting with those that copy the highest-numbered trailer, and the
  // usual kind comes last. So if trailers 1 to 3 are unlike and each is copied once, 4 is like 2, 5
  // is like 1 and 6 is the usual kind. Any order would be as clean, but a job's plan mustn't
  // change.
  for at, kind in reverse fleet.kinds_of(settled) {
    invariant has_only_added_trailers(job, start) and keeps_its_loads(job, settled)
    invariant adds_usual_or_listed(job, start, orders)
    invariant every order in orders { job.trailers.has(order.number) }

    // The job's empty trailers take the first cargoes, and each of the rest needs a new one.
    theirs = cargoes.filter(cargo => cargo.kind == at)
    for _ in kind.empty..theirs.size {
      number = job.add_trailer(kind.trailer, is_special_order: kind.like is not none)
      if kind.like is some(like) { orders.push(SpecialOrder { number, like }) }
    }

    load_kind(edit job, kind.trailer, theirs, settled) catch _ {
      panic("a cargo has no empty layer")
    }
  }

  if not clean.is_clean(job) { panic("a search only proposes clean loads") }
  proof fleet.usual_kind_stays(job, start, orders)
  Plan { start, scope, job, orders }
}

// Loads the trailers that have these limits and aren't kept, so that the lower numbers are called
// in first.
fn load_kind(edit job: Job, limits: Trailer, cargoes: [Cargo], settled: Job) {
  proved require keeps_its_loads(job, settled)
  claim keeps_its_loads(job, settled)
  claim is_same_steel(job.pieces, old job.pieces) and is_same_setup(job, old job)

  numbers = job.trailer_numbers()
    .filter(number => job.trailers[number] == limits and not settled.carries_steel(number))
  for at, cargo in cargoes.sorted_by(cargo => cargo.first_lift()) {
    invariant keeps_its_loads(job, settled)

    for below, layer in cargo.layers {
      for index in layer {
        if job.pieces[index].place is not none { panic("a search only proposes unloaded pieces") }
        job.move(index, Place { trailer: numbers[at], layer: below + 1 })
      }
    }
  }
}

pub fn Plan.cost(self) -> Cost {
  Cost {
    special_orders: @orders.size,
    carrying: clean.count_carrying(@job),
    added: @job.trailers.size - @start.trailers.size,
  }
}

pub fn Plan.count_kept(self) -> Int {
  if @scope == :only_unloaded { clean.count_carrying(@start) } else { 0 }
}

// Returns the kept trailers whose sheets have the wrong delivery number now, lowest first.
pub fn Plan.renumbered(self) -> List<Int> {
  claim every number: Int {
    result.has(number)
      == (@scope == :only_unloaded
        and @start.carries_steel(number)
        and delivery_number(number, unloading.play(@job))
          != delivery_number(number, unloading.play(@start)))
  }

  if @scope == :whole_job { return [] }
  (before, after) = (unloading.play(@start), unloading.play(@job))
  @start.trailer_numbers().filter(number => {
    @start.carries_steel(number)
      and delivery_number(number, before) != delivery_number(number, after)
  })
}

// A job that's already clean orders and adds nothing, so it's only replaced to save a trailer.
pub fn Plan.is_improvement(self) -> Bool {
  claim result
    == (not clean.is_clean(@start)
      or @orders.is_empty() and clean.count_carrying(@job) < clean.count_carrying(@start))

  not clean.is_clean(@start) or @cost() < Cost { carrying: clean.count_carrying(@start) }
}

// What mustn't happen on the road or on site, in terms of the steel alone.
pub proof fn is_fit_to_send(plan: Plan) {
  spec job = plan.job
  claim every piece in job.pieces {
    if piece.place is some(place) {
      job.trailers.get(place.trailer) is some(trailer)
        and piece.length <= trailer.max_length
        and place.layer <= trailer.max_layers
        and job.pieces.count(other => other.place == place) <= trailer.across
        and job.pieces.filter(other => other.is_on(place.trailer)).sum(other => other.weight)
          <= trailer.max_weight
    }
  }

  claim if faults.find_all(job) returns _ {
    every piece in job.pieces { not faults.rests_on_short(job, piece) }
  }

  claim if unloading.play(job) returns _ { unloading.has_nothing_buried(job.pieces) }

  prove every index, piece in job.pieces {
    if piece.place is some(place) {
      not is_fault(:too_long(index), job)
        and not is_fault(:too_high(place.trailer), job)
        and not is_fault(:crowded(place), job)
        and not is_fault(:overweight(place.trailer), job)
    }
  }

  unloading.direct_lifts_bury_nothing(job)
}

// The sheets that the shop has still list just what's on their trailers, and the right limits.
pub proof fn sheets_stay_true(plan: Plan) {
  require plan.scope == :only_unloaded
  claim every sent in plan.start.pieces {
    if sent.place is some(place) {
      plan.job.trailers.get(place.trailer) == plan.start.trailers.get(place.trailer)
        and every index, was in plan.start.pieces {
          now = plan.job.pieces[index]
          if was.is_on(place.trailer) or now.is_on(place.trailer) { now == was }
        }
    }
  }
}
