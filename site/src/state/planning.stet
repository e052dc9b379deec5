// Runs the two kinds of loading, and shows the report that follows each.
import worker
import widgets/toasts
import ../rules/kept { Scope }
import ../rules/obstacles
import ../rules/packing
import ../rules/plans { Plan }
import ../rules/reports { Report }
import ../rules/search { Search }
import ./desk

// How many pieces the worker places before it says how far it has got.
const pieces_per_report = 10

const job_changed = "The job changed, so planning stopped and changed nothing."

// How many of the job's pieces the search has dealt with.
pub var done_count = 0

// What the tick box asks for. A run goes by how it stood at the start.
pub var scope = Scope.whole_job

pub fn set_scope(next: Scope) { @scope = next }

pub fn load_in_order() {
  trailers_before = desk.job.trailers.size
  orders = desk.change(job => packing.load_in_order(edit job))
  show(reports.of_loading_in_order(desk.job, desk.job.trailers.size - trailers_before, orders))
}

// Runs "Plan clean loads". Start it through long_runs.stet. The search is in a worker, so the page
// goes on responding.
pub action plan() {
  skip if running

  (start, chosen) = (copy desk.job, @scope)
  if chosen == :only_unloaded and obstacles.find(start) is some(obstacle) {
    return show(reports.of_obstacle(obstacle, start))
  }

  @done_count = 0
  var searcher = await worker.keep(() => Search(start, scope: chosen)) else return toasts.show(
    "Planning couldn't start. Reload the page, and try again.",
    kind: :error,
  )

  while @done_count < start.pieces.size {
    left = await searcher.run(it => it.advance(pieces_per_report))
    if desk.job != start { return toasts.show(job_changed) }
    @done_count = start.pieces.size - left
  }

  finish(await searcher.run(it => it.finish()))
}

pub fn stop() {
  plan.stop()
  toasts.show("Planning was stopped, and nothing was changed.")
}

fn finish(found: Plan) {
  is_improvement = found.is_improvement()
  if not desk.replace_if_still(found.start, if is_improvement { found.job } else { none }) {
    toasts.show(job_changed)
  } else if is_improvement {
    show(reports.of_plan(found))
  } else {
    show(reports.of_no_improvement(found.start))
  }
}

fn show(report: Report) {
  toasts.show(
    report.text,
    kind: if report.is_warning { :warning } else { :success },
    duration: if report.stays { 0s } else { 5s },
  )
}
