// Plays through the unloading, and counts as it goes.
import icons { Icon }
import extra/zoomable { Zoomable }
import ../rules/figures
import ../rules/tally
import ../rules/wording
import ../state/desk
import ../state/playback { Speed }
import ./scene { Scene }

pub view Player() {
  if desk.totals.erected == 0 {
    <p class="empty">"There's nothing to unload yet. Put some pieces on a trailer first."</p>
    return
  }

  so_far = playback.so_far

  <section class="panel player">
    <header>
      <p class="caption" role="status">{caption()}</p>
      <dl class="so-far" aria-label="So far">
        <div><dt>"Erected"</dt><dd>"{so_far.erected} of {desk.job.pieces.size}"</dd></div>
        <div><dt>"Buried"</dt><dd>"{so_far.buried}"</dd></div>
        <div><dt>"Extra lifts"</dt><dd>"{so_far.extra_lifts}"</dd></div>
        <div>
          <dt>"On the ground"</dt>
          <dd class.danger={so_far.ground > desk.job.site.ground}>
            {figures.meters(so_far.ground)}
          </dd>
        </div>
      </dl>
    </header>
    <Zoomable label="The site" class="picture"><Scene/></Zoomable>
    <div class="transport">
      <Controls/>
      <Timeline/>
    </div>
  </section>
}

fn caption() -> Text {
  step = playback.step else return "The crane is ready. Press Play."
  said = wording.of_step(step, desk.job)
  if playback.is_at_end { "{said} That's the last step." } else { said }
}

view Controls() {
  <div class="controls">
    <button
      class="icon"
      aria-label="Previous step"
      disabled={playback.begun == 0}
      on.click={playback.go_to(playback.begun - 1)}
    >
      <Icon name={icons.step_back}/>
    </button>
    <button class="primary play" on.click={playback.toggle()}>
      if playback.is_playing {
        <Icon name={icons.pause}/>"Pause"
      } else if playback.is_at_end {
        <Icon name={icons.rotate_ccw}/>"Replay"
      } else {
        <Icon name={icons.play}/>"Play"
      }
    </button>
    <button
      class="icon"
      aria-label="Next step"
      disabled={playback.is_at_end}
      on.click={playback.go_to(playback.finished + 1)}
    >
      <Icon name={icons.step_forward}/>
    </button>
    <div class="segmented" role="group" aria-label="Speed">
      for speed in Speed.all {
        <button aria-pressed={speed == playback.speed} on.click={playback.set_speed(speed)}>
          {speed.label}
        </button>
      }
    </div>
  </div>
}

// A slider over a chart of the steel that's on the ground after each step.
view Timeline() {
  live lengths = tally.ground_by_step(desk.steps, desk.job.pieces)
  live room = desk.job.site.ground
  live top = max(1.0, F64(max(@room, desk.totals.peak_ground))) * 1.1

  <div class="timeline">
    <svg
      viewBox="0 0 {@lengths.size} {@top}"
      preserveAspectRatio="none"
      role="img"
      aria-label="Steel on the ground after each step"
    >
      for at, length in @lengths key at {
        <rect
          class.over={length > @room}
          class.to-come={at >= playback.finished}
          x={at}
          y={@top - F64(length)}
          width="0.92"
          height={F64(length)}
        />
      }
      <line x1="0" x2={@lengths.size} y1={@top - F64(@room)} y2={@top - F64(@room)}/>
    </svg>
    <input
      type="range"
      aria-label="Step"
      min="0"
      max={desk.steps.size}
      value={Int(playback.begun)}
      on.input={playback.go_to(value)}
    />
    <p>
      <span>"Steel on the ground. The dashed line is the {figures.meters(@room)} that fits."</span>
      <span>"Step {playback.begun} of {desk.steps.size}"</span>
    </p>
  </div>
}
