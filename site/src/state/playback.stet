// How far the unloading has been played.
import ../rules/steps { Step }
import ../rules/tally
import ./desk
import ./screen

pub table Speed | label: Str | factor: F64 {
  normal        | "1×"       | 1.0
  fast          | "3×"       | 3.0
  fastest       | "10×"      | 10.0
}

// How many steps have begun, and how far the last of them has got, from 0 to 1.
var steps_begun: Size = 0
pub var progress = 1.0
pub var is_playing = false
pub var speed = Speed.normal

pub live begun: Size = min(@steps_begun, desk.steps.size)
pub live step: Step? = desk.steps[..@begun].last()
pub live finished: Size = if @progress < 1.0 and @begun > 0 { @begun - 1 } else { @begun }
pub live is_at_end = @finished == desk.steps.size
pub live so_far = tally.count(desk.steps[..@finished], desk.job.pieces)

// A changed job unloads differently, so it starts from the beginning.
task rewind {
  restart on desk.job

  go_to(0)
}

task run {
  run while @is_playing and screen.stage == :unloading

  var last_frame = await Window.next_frame()
  while not @is_at_end {
    now = await Window.next_frame()

    // A hidden tab gets no frames, so the gap is limited.
    advance(min(now - last_frame, 100.0) / 1000.0 * @speed.factor)
    last_frame = now
  }

  @is_playing = false
}

fn advance(seconds: F64) {
  if @progress >= 1.0 { (@steps_begun, @progress) = (@begun + 1, 0.0) }
  under_way = @step else return
  @progress = min(1.0, @progress + seconds / if under_way.lifts() is none { 1.3 } else { 2.2 })
}

pub fn toggle() {
  if @is_at_end { go_to(0) }
  @is_playing = not @is_playing
}

// Pauses with this many steps done.
pub fn go_to(count: Int) {
  (@steps_begun, @progress, @is_playing) = (count.clamp(0, desk.steps.size), 1.0, false)
}

pub fn set_speed(next: Speed) { @speed = next }
