// Runs "Make all that help". Start it through long_runs.stet.
import widgets/toasts
import ../rules/exchanges
import ../rules/series { Series }
import ./advice { give_way }
import ./desk

const job_changed = "The job changed, so no exchanges were made."

// The exchanges that `make_all` has found so far, which aren't in the job until it ends.
var series = Series(desk.job)
pub live made_count = @series.count

// Goes on making exchanges until it finds no more that help. Undo takes them all back at once.
pub action make_all() {
  skip if running

  @series = Series(desk.job)
  loop {
    count_before = @series.count
    for tried, index in exchanges.suspects(@series.job) {
      await give_way(tried, @series.job)
      if desk.job != @series.start { return toasts.show(job_changed) }
      @series.improve(index)
    }

    if @series.count == count_before { break }
  }

  finish(@series)
}

pub fn stop() {
  make_all.stop()
  finish(@series)
}

fn finish(found: Series) {
  if found.count == 0 {
    toasts.show("No exchanges had been found, so none were made.")
  } else if desk.replace_if_still(found.start, found.job) {
    toasts.show("Made {found.count.with_noun("exchange", "exchanges")}.", kind: :success)
  } else {
    toasts.show(job_changed)
  }
}
