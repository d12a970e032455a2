// The shapes that tape takes when it isn't hanging: coiled, heaped, or folded on the floor. Each is
// a path with the length of the tape that's in it.
import ./days { Day }
import ./furniture { floor, hand, seat_x }
import ./geometry { Point, distance, least, point, to_units }

// Lays tape along a track, whose points are numbered from 0, for as far as leaves just enough to
// run straight to `end`.
fn laid(length: F64, end: Point, track: fn(F64) -> Point) -> List<Point> {
  var last = track(0.0)
  if length < distance(last, end) { return [end.mix(last, length / distance(last, end)), end] }

  var path: List<Point> = [last], left = length
  loop {
    next = track(F64(path.size))
    step = distance(last, next)
    if step + distance(next, end) > left {
      part = least(0.0, 1.0, tried => step * tried + distance(last.mix(next, tried), end) >= left)
      return path + [last.mix(next, part), end]
    }

    path.push(next)
    left -= step
    last = next
  }
}

pub fn on_drum(axle: Point, length: F64) -> List<Point> {
  laid(length, axle, step => {
    angle = step * 0.35
    axle + point(angle.cos(), angle.sin()) * min(step * 4.0, 12.0 + step * 0.27)
  })
}

// The clerk is wrapped from the collar down.
pub fn on_clerk(hook: Point, length: F64) -> List<Point> {
  laid(length, hook, step => {
    if step == 0.0 { return hook }
    angle = step * 0.4
    hook + point(-36.0 * angle.cos(), 64.0 + step * 0.6 + 9.0 * angle.sin())
  })
}

// All that's been through the broker's hand, from the oldest end. Good news drops to the floor. He
// keeps hold of the bad, and the rest piles up on him.
pub fn heap(day: Day, delivered: Int) -> List<Point> {
  good_news = laid(to_units(min(delivered, day.news())), hand, at_his_feet)
  if delivered <= day.news() { return good_news }

  // A step of the track is a little under 12 units long, on average.
  steps_to_hat = to_units(day.burial()) / 12.0
  good_news + laid(to_units(delivered - day.news()), hand, step => over_him(step, steps_to_hat))
}

// This is kept apart from `seat_x`, which places the heap, so that a slip there fails the claim.
const crown_of_hat = point(1060, 250)

// Each day's burial is paper enough to top his hat.
const burying_days = Day.all.filter(
  day => heap(day, day.news() + day.burial())
    .any(spot => (spot.x - crown_of_hat.x).abs() < 30.0 and spot.y < crown_of_hat.y)
)

claim every day: Day { burying_days.has(day) }

fn at_his_feet(step: F64) -> Point {
  curl = point((step * 0.5).cos() * 26.0, (step * 0.5).sin() * 13.0)
  point(925.0 + 34.0 * (step * 0.11).sin(), 622.0 - step * 0.17) + curl
}

fn over_him(step: F64, steps_to_hat: F64) -> Point {
  // The red yard lies across his chest like a sash.
  if step <= 10.0 { return hand + point(step * 15.0, 30.0 * (step * 0.2).sin()) }

  height = min(step / steps_to_hat, 1.0)
  sweep = (118.0 - 92.0 * height * height) * (step * 0.087).cos()
  curl = point((step * 0.4).cos(), (step * 0.4).sin()) * (23.0 + 6.0 * (step * 0.13).sin())
  point(seat_x + sweep, 600.0 - 375.0 * height) + curl
}

// Tape that would hang below the floor lies on it in folds, which come this far toward the
// audience.
const fold_depth = 34.0

pub fn folded_on_floor(path: [Point]) -> List<Point> {
  var folded: List<Point> = [fold(path[0])]
  for at in 1..path.size {
    (from, to) = (path[at - 1], path[at])
    for crease in creases_between(from.y, to.y) {
      folded.push(fold(from.mix(to, (crease - from.y) / (to.y - from.y))))
    }

    folded.push(fold(to))
  }

  folded
}

fn fold(unfolded: Point) -> Point {
  if unfolded.y <= floor { return unfolded }
  along = (unfolded.y - floor) % (2.0 * fold_depth)
  point(unfolded.x, floor + min(along, 2.0 * fold_depth - along))
}

fn creases_between(from: F64, to: F64) -> List<F64> {
  var creases = List<F64>(), crease = floor + fold_depth
  while crease < max(from, to) {
    if crease > min(from, to) { creases.push(crease) }
    crease += fold_depth
  }

  if from > to { creases.reverse() }
  creases
}
