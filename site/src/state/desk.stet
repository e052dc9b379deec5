// The job that's open, which is saved in the browser, and all that follows from it.
import storage
import ../rules/example
import ../rules/faults
import ../rules/loads
import ../rules/tally
import ../rules/unloading

live store = storage.slot("job", example.north_stand)

pub live job = @store.value
pub live trailer_loads = loads.all_loads(@job)
pub live unloaded = loads.unloaded(@job)
pub live unloaded_weight = loads.unloaded_weight(@job)
pub live found_faults = faults.find_all(@job)
pub live steps = unloading.play(@job)
pub live totals = tally.count(@steps, @job.pieces)
