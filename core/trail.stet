// The pointer's speed and heading. Both are read over a window of time, and not between two events,
// so a trembling finger reads as slow however often its device reports.
import ./layout { Point, squared_distance }

const window = 100ms

// A point where the pointer was, until the time that it moved on.
data Footprint { point: Point, until: Duration }

pub type Trail { pub readonly point: Point, footprints: List<Footprint> }

pub fn Trail.new(point: Point) -> Trail { Trail { point, footprints: [] } }

pub fn Trail.move_to(edit self, point: Point, time: Duration) {
  claim @point == point

  @footprints.retain(footprint => time - footprint.until < window)

  // Of several moves at one instant only the last counts, so a stopped clock can't fill the list.
  if @footprints.last()?.until != time {
    @footprints.push(Footprint { point: @point, until: time })
  }

  @point = point
}

// In units a second, as of the last move. It goes by the farthest footprint, and not the oldest, so
// that scrubbing back and forth isn't taken for standing still.
pub fn Trail.speed(self) -> Int {
  var farthest = 0
  for footprint in @footprints {
    farthest = max(farthest, squared_distance(footprint.point, @point))
  }

  farthest.isqrt() * (1s / window)
}

pub fn Trail.is_heading_away_from(self, target: Point) -> Bool {
  from = @footprints.first()?.point else return false
  (@point.x - from.x) * (target.x - @point.x) + (@point.y - from.y) * (target.y - @point.y) < 0
}
