// The job that's open, which is saved in the browser, and all that follows from it.
import storage
import extra/undo
import ../rules/example
import ../rules/faults
import ../rules/flags
import ../rules/job { Job }
import ../rules/loads
import ../rules/score
import ../rules/tally
import ../rules/unloading

var history = undo.History<Job>.new(max_steps: 200)

// Where older versions stored the job. It's only read, and stands in until the first change.
live older_store = storage.slot("job", example.north_stand)

// `:unsent` is the area that outlasts a crash of the browser. Undo would erase what another tab has
// done, so a change from there ends the history.
live store =
  storage.slot("job", @older_store.value, area: :unsent, on.outside_change: @history.clear())

pub live job = @store.value

pub live is_save_unreadable =
  @store.is_unreadable or @store.found is none and @older_store.is_unreadable

pub live trailer_loads = loads.all_loads(@job)
pub live unloaded = loads.unloaded(@job)
pub live unloaded_weight = loads.unloaded_weight(@job)
pub live found_faults = faults.find_all(@job)
pub live steps = unloading.play(@job)
pub live totals = tally.count(@steps, @job.pieces)
pub live present_score = score.of_job(@job)
pub live piece_flags = flags.by_piece(@job.pieces.size, @found_faults, @steps)
pub live can_undo = @history.can_undo()
pub live can_redo = @history.can_redo()

// Makes a change that Undo takes back as one, and returns its result. If it fails, nothing is
// changed.
pub fn change<R: Owned, E>(make_change: pure fn(edit Job) -> R fails E) -> ignorable R {
  (before, outcome) = @store.change(job => {
    was = copy job
    (was, make_change(edit job))
  })

  if before != @job { @history.record(before) }
  outcome
}

pub fn replace_job(next: Job) { change(job => job = copy next) }

// Returns whether the job is still the one that a long run started from, and only then saves the
// run's result, if it has one. That goes by what's stored, since another tab may have saved a
// change that this one hasn't heard of yet.
pub fn replace_if_still(start: Job, outcome: read Job?) -> Bool {
  change(job => {
    if job != start { return false }
    if outcome is some(next) { job = copy next }
    true
  })
}

pub fn undo_change() {
  var restored = copy @job
  if @history.undo(edit restored) { @store.set(restored) }
}

pub fn redo_change() {
  var restored = copy @job
  if @history.redo(edit restored) { @store.set(restored) }
}
