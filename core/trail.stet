// The pointer's speed and heading. Both are read over a window of time, and not between two events,
// so a trembling finger reads as slow however often its device reports.
import ./layout { Point, squared_distance }

const window = 100ms

// A point where the pointer was, until the time that it moved on.
data Footprint { point: Point, until: Duration }

pub type Trail { pub readonly point: Point, footprints: List<Footprint> }

pub fn Trail.new(point: Point) -> Trail { Trail { point, footprints: [] } }

pub fn Trail.move_to(edit self, point: Point, time: Duration) {
  claim @point == point

  @footprints.retain(footprint => time - footprint.until < window)

  // Of several moves at one instant only the last counts, so a stopped clock can't fill the list.
  if @footprints.last()?.until != time {
    @footprints.push(Footprint { point: @point, until: time })
  }

  @point = point
}

// Compares the speed as of the last move with one in units a second. It goes by the farthest
// footprint, and not the oldest, so that scrubbing back and forth isn't taken for standing still.
pub fn Trail.is_faster_than(self, speed: Size) -> Bool {
  var farthest = 0
  for footprint in @footprints {
    farthest = max(farthest, squared_distance(footprint.point, @point))
  }

  // Both sides are squared, since a rounded distance would pass a slow movement off as a pause.
  i128(farthest) * (1s / window).pow(2) > i128(speed) * speed
}

pub fn Trail.is_heading_away_from(self, target: Point) -> Bool {
  from = @footprints.first()?.point else return false
  (@point.x - from.x) * (target.x - @point.x) + (@point.y - from.y) * (target.y - @point.y) < 0
}
