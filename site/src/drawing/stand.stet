// The grandstand that the pieces go into. It's only a picture, and isn't drawn from their lengths.
import ./pose { Pose }

const left = 800.0
const base = 412.0

// Each member runs between two points, given as the distance from the pitch and the height. They're
// in an order that they could be erected in.
const members = [
  (90, 0, 90, 50), (170, 0, 170, 95), (250, 0, 250, 140), (330, 0, 330, 185),
  (90, 50, 170, 50), (170, 50, 250, 50), (170, 0, 250, 50), (0, 0, 170, 95),
  (250, 50, 330, 50), (250, 50, 330, 0), (170, 95, 250, 140), (170, 95, 250, 95),
  (250, 95, 330, 95), (250, 140, 330, 185), (330, 185, 330, 285), (375, 0, 375, 222),
  (330, 95, 375, 140), (330, 285, 375, 222), (240, 234, 375, 222), (130, 243, 240, 234),
  (30, 252, 130, 243), (130, 243, 330, 285), (240, 234, 330, 285), (240, 234, 330, 185),
]

// Returns where one of `count` pieces ends up. When a frame is full, another begins in front of it.
pub fn member(index: Size, count: Size) -> Pose {
  (x1, y1, x2, y2) = members[index % members.size]
  frames = count.ceil_div(members.size)
  behind = F64(frames - 1 - index / members.size) * min(16.0, 40.0 / F64(frames))
  (run, rise) = (F64(x2 - x1), F64(y2 - y1))
  Pose {
    x: left + F64(x1 + x2) / 2.0 - behind * 0.6,
    y: base - F64(y1 + y2) / 2.0 - behind * 0.6,
    length: run.hypot(rise),
    depth: 8.0,
    degrees: -rise.atan2(run).to_degrees(),
  }
}
