// The site, with the crane at work.
import ../drawing/pose { Hook, Pose }
import ../drawing/stand
import ../drawing/yard { Yard }
import ../rules/figures
import ../rules/replay
import ../rules/steps { Step }
import ../state/desk
import ../state/playback
import ./scenery { Backdrop, Crane, TrailerBack }

live site = Yard(desk.job, desk.trailer_loads, replay.most_on_ground(desk.steps))

// These differ only while a step is under way.
live before = replay.after(desk.steps[..playback.finished], desk.job)
live after = replay.after(desk.steps[..playback.begun], desk.job)

// A trailer that's pulling out is still drawn, and so is one that's backing in.
live shown = if playback.step is some(:leave(_)) { @before } else { @after }
live carried: Size? = if playback.finished < playback.begun { playback.step?.lifts() } else { none }
live rest = resting_hook()

pub view Scene() {
  <svg
    class="scene"
    viewBox="0 0 1200 456"
    role="img"
    aria-label="The site, with trailers, the ground and the stadium"
  >
    <Backdrop/>
    <text class="label" x={yard.ground_x} y="447">
      "Ground, with room for {figures.meters(desk.job.site.ground)}"
    </text>
    <Outline count={desk.job.pieces.size}/>
    for bay, trailer in @shown.bays key bay { <Bay bay={bay} trailer={trailer}/> }
    for index, spot in @shown.spots key index {
      if spot == :aboard or index == @carried { continue }
      <Resting index={index} kind={if spot == :erected { :erected } else { :down }}/>
    }
    <WorkingCrane/>
  </svg>
}

// The stadium that's still to be built.
view Outline(count: Size) {
  for index in 0..count {
    at = stand.member(index, count)
    <path
      class="planned"
      d="M{-at.length / 2.0} 0h{at.length}"
      transform="translate({at.x} {at.y}) rotate({at.degrees})"
    />
  }
}

view Bay(bay: Size, trailer: Int?) {
  x = @site.bay_x(bay)

  <text class="label" x={x} y="447">
    if trailer is some(number) { "Trailer {number}" } else { "Free bay" }
  </text>

  number = trailer else return

  <g opacity={presence(number)} transform="translate(0 {(presence(number) - 1.0) * 60.0})">
    <TrailerBack x={x} width={@site.deck_width()}/>
    for index, spot in @shown.spots key index {
      if spot != :aboard or not desk.job.pieces[index].is_on(number) { continue }
      is_buried = desk.steps[..playback.begun].has(:find_buried(index))
      <Resting index={index} kind={if is_buried { :buried } else { :aboard }}/>
    }
  </g>
}

view Resting(index: Size, kind: Kind) {
  if @site.pose_of(index, @shown) is some(at) { <Beam index={index} at={at} kind={kind}/> }
}

view WorkingCrane() {
  if @carried is some(index)
      and @site.pose_of(index, @before) is some(from)
      and @site.pose_of(index, @after) is some(to) {
    (hook, at) = pose.lift(@rest, from, to, playback.progress)
    <Crane hook={hook}/>
    <Beam
      index={index}
      at={at}
      kind={if @after.spots[index] == :erected { :rising } else { :down }}
    />
  } else {
    <Crane hook={@rest}/>
  }
}

// The hook waits over the place where it let go of its last piece.
fn resting_hook() -> Hook {
  lifted = desk.steps[..playback.finished].filter_map(step => step.lifts())
  index = lifted.last() else return Hook { x: @site.bay_x(0) }
  at = @site.pose_of(index, @before) else panic("a piece that was lifted is on site")
  Hook { x: at.x }
}

// How much of a trailer has come into view, from 0 to 1.
fn presence(trailer: Int) -> F64 {
  eased = pose.phase(playback.progress, 0.0, 0.8)
  if playback.step == Step.arrive(trailer) {
    eased
  } else if playback.step == Step.leave(trailer) {
    1.0 - eased
  } else {
    1.0
  }
}

type Kind = aboard | buried | down | rising | erected

// An I-beam, whose web widens to its whole length as it turns side on.
view Beam(index: Size, at: Pose, kind: Kind) {
  (left, top, flange) = (-at.length / 2.0, -at.depth / 2.0, at.depth * 0.2)
  web = at.length * pose.mix(0.2, 1.0, at.turn)

  <g class="piece {kind.name}" transform="translate({at.x} {at.y})">
    <g transform="rotate({at.degrees})">
      <rect class="web" x={-web / 2.0} y={top} width={web} height={at.depth}/>
      <rect x={left} y={top} width={at.length} height={flange}/>
      <rect x={left} y={-top - flange} width={at.length} height={flange}/>
    </g>
    if kind is :aboard | :buried {
      <rect
        class="timber"
        x={left * 1.17}
        y={-top}
        width={at.length * 1.17}
        height={at.depth * 0.16}
      />
    }
    if kind != :erected {
      <circle r="10"/>
      <text dy="0.36em">"{index + 1}"</text>
    }
  </g>
}
