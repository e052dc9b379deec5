// How far "Plan clean loads" has got. It's shown at every stage, since the planning goes on.
import ../state/desk
import ../state/planning

pub view PlanProgress() {
  if not planning.plan.running { return }

  count = desk.job.pieces.size

  <section class="planning" aria-label="Planning">
    <p>"Planned {planning.done_count} of {count.with_noun("piece", "pieces")}…"</p>
    <progress
      aria-label="Pieces planned"
      value={F64(planning.done_count)}
      max={F64(count)}
    ></progress>
    // This may appear under the pointer, so the second half of a double click is ignored.
    <button on.click={if event.click_count < 2 { planning.stop() }}>
      "Stop"
    </button>
  </section>
}
