// Keeps the suggested exchanges up to date, and makes the one that's chosen.
import ../rules/exchanges { Exchange }
import ../rules/job { Job }
import ./desk
import ./planning

const shown_count = 3

// A search stops once it has this many to choose from, so that a large job gets its advice soon.
const enough = 24

// The last search's results, which only make sense for the job that it searched.
var finished: (Job, List<Exchange>)? = none

// This is none while the search is going on.
pub live suggestions: List<Exchange>? = if @finished is some((searched, found))
    and searched == desk.job {
  found
} else {
  none
}

// The suggestion that the pointer or the focus is on, by its rank, and so the pieces to light up.
var pointed_rank: Size? = none

pub live pointed_at: List<Size> = if @pointed_rank is some(rank)
    and @suggestions?.get(rank) is some(exchange) {
  [exchange.first, exchange.second]
} else {
  []
}

pub fn point_at(rank: Size?) { @pointed_rank = rank }

// On a large job this holds up the page, so it waits while a plan is being made.
task search {
  run while not planning.plan.running
  restart on desk.job

  job = copy desk.job
  var found = List<Exchange>()
  for tried, index in exchanges.suspects(job) {
    if found.size == enough { break }
    await give_way(tried, job)
    if exchanges.best_for(job, index) is some(exchange) { found.push(exchange) }
  }

  @finished = (job, exchanges.shortlist(found, shown_count))
}

// Lets the page draw and hear its events between pieces. The larger the job, the longer each piece
// takes to try, so the more often this waits.
pub fn give_way(tried: Size, job: Job) {
  batch = max(1, 20_000 / (job.pieces.size * job.pieces.size))
  if (tried + 1) % batch == 0 { await sleep(1ms) }
}

pub fn make(exchange: Exchange) {
  @pointed_rank = none
  if @suggestions is some(offered) and offered.has(exchange) {
    if exchanges.exchanged(desk.job, exchange.first, exchange.second) is some(after) {
      desk.replace_job(after)
    }
  }
}
