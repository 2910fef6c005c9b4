// There's no real footage, so each ball is acted out from its line in the record. A scene depends
// only on the ball and the time, which lets the monitor start or stop anywhere.
import ../cricket/ball { Ball }

// In metres from the middle of the pitch. The bowler runs in along x, and z is up.
pub data Point { x: F64, y: F64, z: F64 = 0.0 }

pub type Role = batter | fielder | umpire

// `stride` swings from -1 to 1 as someone runs, and `reach` lifts their arms from 0 to 1.
pub data Figure { key id: Int, role: Role, at: Point, stride: F64 = 0.0, reach: F64 = 0.0 }

pub data Scene {
  figures: List<Figure>,  // From the back of the picture to the front.
  trail: List<Point>,     // The ball's path so far, which is empty until it's bowled.
  focus: Point,
  zoom: F64,
  is_wicket_broken: Bool,
}

pub const rope = 66.0
pub const crease = 10.0

// Seconds into a ball's action.
const release = 0.7
const contact = 1.25

const bat = Point { x: crease - 0.6, y: 0.0, z: 0.9 }
const keeper = Point { x: 15.5, y: -0.8 }

const field = [
  (19.0, -8.0), (9.0, -25.0), (-12.0, -22.0), (-14.0, 20.0), (12.0, 25.0),
  (-52.0, -28.0), (-50.0, 32.0), (4.0, 59.0), (44.0, -42.0),
]

// When the ball's fate is plain, and the score may change.
pub fn decided_at(ball: Ball) -> F64 {
  if ball.distance == 0 { contact + 0.3 } else { F64(ball.action.length()) - 0.8 }
}

// `time` is in seconds from the start of the ball's action, so it's negative in the lead-in.
pub fn scene(ball: Ball, time: F64) -> Scene {
  pull_back = eased(progress(time, contact, contact + 1.1)) * min(1.0, F64(ball.distance) / 62.0)
  crowd = fielders(ball, time) + batters(ball, time) + [bowler(ball, time), umpire(ball, time)]
  Scene {
    figures: crowd.sorted_by(figure => (figure.at.y * 100.0).to_int() else 0),
    trail: trail(ball, time),
    focus: between(Point { x: -3.0, y: -4.0 }, between(bat, landing(ball), 0.15), pull_back),
    zoom: 1.0 / (0.3 + 0.66 * pull_back),
    is_wicket_broken: ball.wicket is some(:bowled | :stumped | :run_out)
      and time >= decided_at(ball),
  }
}

// Where the ball ends up: on the rope for a four, beyond it for a six, and otherwise short of it.
pub fn landing(ball: Ball) -> Point {
  if ball.is_wide() { return Point { ..keeper, y: -3.0 } }
  if ball.distance == 0 { return Point { x: crease + 1.5, y: 0.0 } }

  angle = F64(ball.direction) * 3.14159 / 180.0
  (dx, dy) = (-angle.cos(), angle.sin())
  to_rope = (rope * rope - bat.x * bat.x * dy * dy).sqrt() - bat.x * dx
  length = match ball.runs {
    4 => to_rope
    6 => to_rope + 0.5 * F64(max(ball.distance - 64, 4))
    else => min(F64(ball.distance), to_rope - 4.0)
  }

  Point { x: bat.x + dx * length, y: dy * length }
}

fn trail(ball: Ball, time: F64) -> List<Point> {
  if time < release { return [] }
  from = if time > contact and ball.distance > 0 { contact } else { release }
  until = min(time, decided_at(ball))
  List.filled_by(25, step => ball_at(ball, from + (until - from) * F64(step) / 24.0))
}

fn ball_at(ball: Ball, time: F64) -> Point {
  (hand, bounce) = (Point { x: -crease + 1.0, y: -0.6, z: 4.0 }, Point { x: 4.0, y: 0.0 })
  bounces_at = contact - 0.15
  if time < bounces_at {
    return between(hand, bounce, progress(time, release, bounces_at))
  }

  if time < contact {
    return between(bounce, bat, progress(time, bounces_at, contact))
  }

  flown = progress(time, contact, decided_at(ball))
  is_skied = ball.runs == 6 or ball.wicket == some(:caught) or ball.is_dropped
  if not is_skied {
    return between(bat, landing(ball), flown * (1.5 - 0.5 * flown))
  }

  ground = between(bat, landing(ball), flown)
  Point { ..ground, z: ground.z + flown * (3.0 + (1.0 - flown) * F64(ball.distance) * 1.1) }
}

fn bowler(ball: Ball, time: F64) -> Figure {
  mark = Point { x: if ball.bowler.spins { -17.0 } else { -26.0 }, y: -1.4 }
  finish = Point { x: -7.0, y: -1.4 }
  if time < -2.0 {
    return moving(0, :fielder, Point { x: -12.0, y: -3.0 }, mark, progress(time, -10.0, -2.5))
  }

  runner = moving(0, :fielder, mark, finish, progress(time, -2.0, release + 0.4))
  Figure { ..runner, reach: max(1.0 - 3.0 * (time - release).abs(), celebration(ball, time)) }
}

// Whoever is nearest goes after the ball, and after a wicket the rest run in to the bowler.
fn fielders(ball: Ball, time: F64) -> List<Figure> {
  target = landing(ball)
  places = field.map(((x, y)) => Point { x, y }) + [keeper]
  chaser = places.min_by(place => distance(place, target).to_int() else 0)
  share = match ball.runs {
    _ if ball.distance == 0 => 0.0
    6 => 0.15
    4 => 0.6
    else => 0.97
  }

  huddle = if ball.wicket is none { 0.0 } else { progress(time - decided_at(ball), 0.5, 9.0) }

  List.filled_by(places.size, at => {
    place = places[at]
    figure = if some(place) == chaser {
      moving(
        at + 1,
        :fielder,
        place,
        between(place, target, share),
        progress(time, contact, decided_at(ball)),
      )
    } else {
      moving(at + 1, :fielder, place, between(place, Point { x: -7.0, y: -1.4 }, 0.8), huddle)
    }

    Figure { ..figure, reach: celebration(ball, time) }
  })
}

fn batters(ball: Ball, time: F64) -> List<Figure> {
  (near, far) = (Point { x: crease - 1.2, y: 0.6 }, Point { x: -crease + 0.6, y: 2.6 })
  run = lengths_run(ball) * progress(time, contact + 0.2, F64(ball.action.length()))

  // The batters turn at each end, so the way along the pitch goes up to 1 and back.
  along = 1.0 - (run - 2.0 * (run / 2.0).floor() - 1.0).abs()
  striker = moving(20, :batter, near, Point { ..far, y: near.y }, along)
  swing =
    progress(time, contact - 0.15, contact + 0.1) - progress(time, contact + 1.0, contact + 1.6)
  [Figure { ..striker, reach: swing }, moving(21, :batter, far, Point { ..near, y: far.y }, along)]
}

fn lengths_run(ball: Ball) -> F64 {
  if ball.wicket == some(:run_out) { return 0.7 }
  if ball.extra == some(:leg_bye) { return 1.0 }
  if ball.runs <= 3 { F64(ball.runs) } else { 0.0 }
}

fn umpire(ball: Ball, time: F64) -> Figure {
  reach = if ball.runs == 6 { progress(time - decided_at(ball), 0.0, 0.4) } else { 0.0 }
  Figure { id: 30, role: :umpire, at: Point { x: -crease - 3.0, y: 0.6 }, reach }
}

fn celebration(ball: Ball, time: F64) -> F64 {
  if ball.wicket is none { 0.0 } else { progress(time - decided_at(ball), -0.2, 0.2) }
}

fn moving(id: Int, role: Role, from: Point, to: Point, done: F64) -> Figure {
  stride = if 0.0 < done < 1.0 { (distance(from, to) * done * 1.6).sin() } else { 0.0 }
  Figure { id, role, at: between(from, to, done), stride }
}

fn progress(time: F64, from: F64, until: F64) -> F64 {
  ((time - from) / (until - from)).clamp(0.0, 1.0)
}

fn eased(done: F64) -> F64 { done * done * (3.0 - 2.0 * done) }

fn between(a: Point, b: Point, done: F64) -> Point {
  Point { x: a.x + (b.x - a.x) * done, y: a.y + (b.y - a.y) * done, z: a.z + (b.z - a.z) * done }
}

fn distance(a: Point, b: Point) -> F64 { (a.x - b.x).hypot(a.y - b.y) }
