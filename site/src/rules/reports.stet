// The message that follows either kind of loading. Each function here gives the whole of one.
import ./fleet { SpecialOrder }
import ./job { Job }
import ./loads
import ./obstacles { Obstacle }
import ./plans { Plan }
import ./wording { named }

// One that stays is shown until it's dismissed.
pub data Report { text: Text, is_warning: Bool, stays: Bool }

// `job` is as "Load all in lifting order" left it, and `added` counts the trailers that it added.
pub fn of_loading_in_order(job: Job, added: Int, orders: [SpecialOrder]) -> Report {
  var summary = "Loaded in lifting order."
  if added > 0 {
    summary += " Added {added.with_noun("trailer", "trailers")}."
  }

  with_details(summary, job, orders: orders)
}

// This is for a plan that has replaced the job.
pub fn of_plan(plan: Plan) -> Report {
  (cost, kept) = (plan.cost(), plan.count_kept())
  carrying = cost.carrying.with_noun("trailer carries", "trailers carry")
  added = cost.added.with_noun("was", "were")
  var summary = "Planned clean loads. {carrying} steel, and {added} added."
  if kept > 0 { summary += " {kept.with_noun("was", "were")} kept." }
  with_details(summary, plan.job, orders: plan.orders, renumbered: plan.renumbered())
}

pub fn of_no_improvement(job: Job) -> Report {
  summary = "Your plan is already clean, and no cheaper one was found, so nothing was changed."
  with_details(summary, job)
}

pub fn of_obstacle(obstacle: Obstacle, job: Job) -> Report {
  match obstacle {
    :all_loaded => with_details("No piece is unloaded, so nothing was changed.", job)
    :none_can_be_carried => Report {
      text: "Nothing was changed. {of_left_behind(loads.unloaded(job).size)}",
      is_warning: true,
      stays: false,
    }
    :fault(fault) => no_clean_plan(wording.of_fault(fault, job))
    :buried(index, trailer) => no_clean_plan("{named(index, job)} is buried on trailer {trailer}.")
    :no_bay(index, [only]) =>
      no_clean_plan("{named(index, job)} is due while trailer {only} takes the only bay.")
    :no_bay(index, trailers) =>
      no_clean_plan("{named(index, job)} is due while trailers {listed(trailers)} take every bay.")
  }
}

// This names something to mend, so it stays.
fn no_clean_plan(cause: Str) -> Report {
  text = "No clean plan keeps the loaded trailers as they are, so nothing was changed. {cause}"
  Report { text, is_warning: true, stays: true }
}

// Follows a summary with what to order, what to reprint and what's left unloaded. Nothing else says
// the first two, so a report that has either stays.
fn with_details(
  summary: Str,
  job: Job,
  orders: [SpecialOrder] = [],
  renumbered: [Int] = [],
) -> Report {
  left = loads.unloaded(job).size
  var text: Text = summary
  if not orders.is_empty() { text += " {of_special_orders(orders)}" }
  if not renumbered.is_empty() { text += " {of_renumbered(renumbered)}" }
  if left > 0 { text += " {of_left_behind(left)}" }
  Report { text, is_warning: left > 0, stays: not orders.is_empty() or not renumbered.is_empty() }
}

// Has a sentence for each trailer that's copied, as in "Trailers 4 and 6 are like trailer 1."
fn of_special_orders(orders: [SpecialOrder]) -> Text {
  var copies = Map<Int, List<Int>>()
  for order in orders { copies.get_or_insert(order.like, []).push(order.number) }
  copies
    .map((like, numbers) => {
      if numbers is [only] {
        "Trailer {only} is like trailer {like}."
      } else {
        "Trailers {listed(numbers)} are like trailer {like}."
      }
    })
    .join(" ")
}

expect of_special_orders([
  SpecialOrder { number: 4, like: 1 },
  SpecialOrder { number: 5, like: 2 },
  SpecialOrder { number: 7, like: 1 },
  SpecialOrder { number: 8, like: 1 },
]) == "Trailers 4, 7 and 8 are like trailer 1. Trailer 5 is like trailer 2."

// `trailers` has at least one.
fn of_renumbered(trailers: [Int]) -> Text {
  if trailers is [only] {
    "Reprint the sheet of trailer {only}, since its delivery number changed."
  } else {
    "Reprint the sheets of trailers {listed(trailers)}, since their delivery numbers changed."
  }
}

fn of_left_behind(count: Int) -> Text {
  "None of the job's trailers can carry {count.with_noun("piece", "pieces")}."
}

// Writes two or more numbers, as in "4, 7 and 8".
fn listed(numbers: [Int]) -> Text {
  last = numbers.size - 1
  "{numbers[..last].map(number => "{number}").join(", ")} and {numbers[last]}"
}
