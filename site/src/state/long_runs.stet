// Starts "Plan clean loads" and "Make all that help". Each takes a while and then replaces the job,
// so they never run at once.
import ./exchanging
import ./planning

pub live is_busy = planning.plan.running or exchanging.make_all.running

pub fn start_planning() {
  if not @is_busy { planning.plan() }
}

pub fn start_exchanging() {
  if not @is_busy { exchanging.make_all() }
}
