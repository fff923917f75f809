// How the solvent blend changes over a run: in straight lines between points.
import ./units { Blend, one_percent, Ticks }

pub data Point { time: Ticks, blend: Blend }

pub type Gradient { pub readonly points: List<Point> } where is_in_order(points)

// A gradient starts at the injection.
fn is_in_order(points: [Point]) -> Bool {
  points.size >= 2
    and points[0].time == 0
    and every i in 1..points.size { points[i - 1].time < points[i].time }
}

pub fn from_points(take points: List<Point>) -> Gradient? {
  if is_in_order(points) { Gradient { points } } else { none }
}

// From 10% to 90% in 20 minutes.
pub fn standard() -> Gradient {
  Gradient {
    points: [
      Point { time: 0, blend: 10 * one_percent },
      Point { time: 2_000, blend: 90 * one_percent },
    ],
  }
}

pub fn Gradient.starting_blend(self) -> Blend { @points[0].blend }

pub fn Gradient.final_blend(self) -> Blend { @points[@points.size - 1].blend }

pub fn Gradient.duration(self) -> Ticks { @points[@points.size - 1].time }

// After the last point, the blend stays where it ended.
pub fn Gradient.blend_at(self, time: Size) -> Blend {
  next = @points.find_where(point => point.time > time) else return @final_blend()
  from = @points[next - 1]
  to = @points[next]
  from.blend + (to.blend - from.blend) * (time - from.time) / (to.time - from.time)
}
