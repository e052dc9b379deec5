// Says what's wrong with a load and what happens on site, in the words that the page and the
// loading sheets use.
import ./clean { Cost }
import ./faults { Fault }
import ./figures { kg, meters }
import ./fleet { SpecialOrder }
import ./job { Job }
import ./loads
import ./obstacles { Obstacle }
import ./steps { Step }

pub fn of_fault(fault: Fault, job: Job) -> Text {
  trailer = fault.trailer(job)
  limits = job.trailers[trailer]
  match fault {
    :overweight(_) => {
      excess = loads.weight_on(job, trailer) - limits.max_weight
      "Trailer {trailer} is {kg(excess)} over its limit of {kg(limits.max_weight)}."
    }
    :too_long(index) => {
      piece = job.pieces[index]
      "{piece.mark} is {meters(piece.length)} long, and trailer {trailer} takes {meters(limits.max_length)}."
    }
    :too_high(_) => {
      height = loads.layers_of(job, trailer).size
      "Trailer {trailer} has {height} layers, and its limit is {limits.max_layers}."
    }
    :crowded(place) => {
      count = loads.pieces_at(job, place).size
      "Layer {place.layer} of trailer {trailer} has {count} pieces, and room for {limits.across}."
    }
    :long_on_short(index, support) => {
      piece = job.pieces[index]
      "{piece.mark} is {meters(piece.length)} long, and rests on {meters(support)} at most, on trailer {trailer}."
    }
  }
}

pub fn of_plan(cost: Cost, kept_count: Int) -> Text {
  carrying = cost.carrying.with_noun("trailer carries", "trailers carry")
  kept: Text = if kept_count > 0 { " {kept_count.with_noun("was", "were")} kept." } else { "" }
  "Planned clean loads. {carrying} steel, and {cost.added.with_noun("was", "were")} added.{kept}"
}

pub fn of_obstacle(obstacle: Obstacle, job: Job) -> Text {
  cause: Text = match obstacle {
    :all_loaded => return "No piece is unloaded, so nothing was changed."
    :none_can_be_carried => return "Nothing was changed."
    :fault(fault) => of_fault(fault, job)
    :buried(index, trailer) => "{named(index, job)} is buried on trailer {trailer}."
    :no_bay(index, [only]) => "{named(index, job)} is due while trailer {only} takes the only bay."
    :no_bay(index, trailers) =>
      "{named(index, job)} is due while trailers {listed(trailers)} take every bay."
  }

  "No clean plan keeps the loaded trailers as they are, so nothing was changed. {cause}"
}

// Writes two or more numbers, as in "4, 7 and 8".
fn listed(numbers: [Int]) -> Text {
  last = numbers.size - 1
  "{numbers[..last].map(number => "{number}").join(", ")} and {numbers[last]}"
}

// Has a sentence for each trailer that's copied, as in "Trailers 4 and 6 are like trailer 1."
pub fn of_special_orders(orders: [SpecialOrder]) -> Text {
  var copies = Map<Int, List<Int>>()
  for order in orders { copies.get_or_insert(order.like, []).push(order.number) }
  copies
    .map((like, numbers) => {
      if numbers is [only] {
        "Trailer {only} is like trailer {like}."
      } else {
        "Trailers {listed(numbers)} are like trailer {like}."
      }
    })
    .join(" ")
}

expect of_special_orders([
  SpecialOrder { number: 4, like: 1 },
  SpecialOrder { number: 5, like: 2 },
  SpecialOrder { number: 7, like: 1 },
  SpecialOrder { number: 8, like: 1 },
]) == "Trailers 4, 7 and 8 are like trailer 1. Trailer 5 is like trailer 2."

// `trailers` has at least one.
pub fn of_renumbered(trailers: [Int]) -> Text {
  if trailers is [only] {
    "Reprint the sheet of trailer {only}, since its delivery number changed."
  } else {
    "Reprint the sheets of trailers {listed(trailers)}, since their delivery numbers changed."
  }
}

pub fn of_step(step: Step, job: Job) -> Text {
  match step {
    :arrive(trailer) => "Trailer {trailer} backs in under the crane."
    :leave(trailer) => "Trailer {trailer} is empty, and pulls out."
    :find_buried(index) => "{named(index, job)} is next, but it's buried."
    :need_bay(index, trailer) => "{named(index, job)} is next, but there's no room for its trailer. Trailer {trailer} has to be emptied."
    :set_down(index) => "{named(index, job)} is in the way, and goes on the ground."
    :erect_from_trailer(index) => "{named(index, job)} goes straight up from its trailer."
    :erect_from_ground(index) => "{named(index, job)} is picked up again, and goes up."
    :skip(index) => "{named(index, job)} is next, but it isn't on any trailer."
  }
}

fn named(index: Size, job: Job) -> Text { "{job.pieces[index].mark} (lift {index + 1})" }
