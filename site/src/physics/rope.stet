// How one snake moves by itself. It's a chain of weighted beads, stepped by position: every bead
// drifts, the links pull them back together, and a bead's new velocity is how far it really went.
import json { Json }
import ../rules/body { bead_count, link_count, link_length }
import ../rules/plane { Point, distance, point }

pub const gravity = 620.0

// Steps are this short so that a whirling head can't pull the light beads into the wood.
pub const step_seconds = 1.0 / 1920.0

// A whipped tail is held to this, which keeps it well within what a Body lets it move at once.
const top_speed = 2400.0

pub const head = 0
pub const tail = link_count

// The head is twice as heavy as the tail, so a snake tumbles about a point near its neck.
pub const masses =
  List.filled_by(bead_count, i => if i == head { 16.0 } else if i == tail { 8.0 } else { 0.6 })

pub const radii =
  List.filled_by(bead_count, i => if i == head { 5.5 } else if i == tail { 4.0 } else { 3.0 })

pub const total_mass = masses.sum()

// Rubber won't crease, so two beads with one between them are kept this far apart.
const tightest_bend = 1.8 * link_length

pub data Bead { at: Point, was: Point, velocity: Point }
pub Bead is Json

pub type Rope { pub beads: List<Bead>, rows: List<Row> = List.filled(link_count, Row {}) }
pub Rope is Json { skip rows }

// One link's equation in `pull_taut`. The rows are kept only so that they aren't allocated each
// time.
data Row { direction: Point = point(0.0, 0.0), coupling: F64 = 0.0, pull: F64 = 0.0 }

pub fn Rope.new(positions: [Point], velocity_at: fn(Point) -> Point) -> Rope {
  require positions.size == bead_count

  beads = positions.map(at => Bead { at, was: at, velocity: velocity_at(at) })
  Rope { beads }
}

pub fn Rope.positions(self) -> List<Point> { @beads.map(bead => bead.at) }

pub fn center_of_mass(positions: [Point]) -> Point {
  var moment = point(0.0, 0.0)
  for i, at in positions { moment += at * masses[i] }
  moment / total_mass
}

// That of its center of mass.
pub fn Rope.velocity(self) -> Point {
  var momentum = point(0.0, 0.0)
  for i, bead in @beads { momentum += bead.velocity * masses[i] }
  momentum / total_mass
}

// Begins a step. `drag` is the share of its speed that a bead loses in a second.
pub fn Rope.drift(edit self, drag: F64) {
  kept = 1.0 - drag * step_seconds
  for edit bead in @beads {
    var velocity = point(bead.velocity.x, bead.velocity.y - gravity * step_seconds) * kept
    if velocity.length_squared() > top_speed * top_speed {
      velocity = velocity * (top_speed / velocity.length())
    }

    bead.was = bead.at
    bead.at += velocity * step_seconds
  }
}

// Ends a step.
pub fn Rope.take_velocities(edit self) {
  for edit bead in @beads { bead.velocity = (bead.at - bead.was) / step_seconds }
}

// Brings every link back to its length at once. A link only shares beads with its two neighbors, so
// the pulls solve a tridiagonal system, by one sweep down the snake and one back. Mending the links
// one at a time would take hundreds of passes to carry the head's weight to the tail.
//
// A step's first pass pulls along the links as they lay before it, which keeps a tumble from dying
// away. Later passes follow a hard knock, and pull along them as they lie now, which is steadier.
pub fn Rope.pull_taut(edit self, is_first_pass: Bool) {
  var above = Row {}
  for i in 0..link_count {
    length = distance(@beads[i].at, @beads[i + 1].at)
    direction = if is_first_pass {
      (@beads[i + 1].was - @beads[i].was) / link_length
    } else {
      (@beads[i + 1].at - @beads[i].at) / length
    }

    shared = -direction.dot(above.direction) / masses[i]
    pivot = 1.0 / masses[i] + 1.0 / masses[i + 1] - shared * shared * above.coupling
    pull = (length - link_length - shared * above.pull) / pivot
    if i > 0 { @rows[i - 1].coupling *= shared }
    above = Row { direction, coupling: 1.0 / pivot, pull }
    @rows[i] = above
  }

  var pull = 0.0
  for i in reverse 0..link_count {
    pull = @rows[i].pull - @rows[i].coupling * pull
    @beads[i].at += @rows[i].direction * (pull / masses[i])
    @beads[i + 1].at -= @rows[i].direction * (pull / masses[i + 1])
  }
}

// Eases open any bend that's too tight.
pub fn Rope.uncrease(edit self) {
  for i in 0..link_count - 1 {
    span = @beads[i + 2].at - @beads[i].at
    if span.length_squared() >= tightest_bend * tightest_bend { continue }

    // The push is along the span as it lay before the step, as the links' pulls are. Otherwise the
    // two would make a motor of any small loop, which would spin for ever.
    direction = (@beads[i + 2].was - @beads[i].was).normalize_or_zero()
    push = direction * (0.05 * (tightest_bend - span.length()))
    @beads[i].at -= push * (masses[i + 1] / masses[i])
    @beads[i + 2].at += push * (masses[i + 1] / masses[i + 2])
  }
}

// How much the worst link is stretched, as a share of its length.
pub fn Rope.strain(self) -> F64 {
  var longest = 0.0
  for i in 0..link_count {
    longest = max(longest, (@beads[i + 1].at - @beads[i].at).length_squared())
  }

  longest.sqrt() / link_length - 1.0
}
