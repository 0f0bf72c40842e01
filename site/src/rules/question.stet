// One surface that the trainee is asked about, and how her answer is marked. A spot on a surface is
// a whole number of decimetres from its start.
import json { Json }
import ./geometry { Edge, ExactPoint, Point, height, reach, square_root }
import ./hall { Surface }
import ./reflection { Outcome, has_path }
import ./seating { Seating }

part proofs/question

// A mark that's within a metre of the bounce is right.
pub const tolerance = 10

pub type Answer = spot(Int) | no_path
pub Answer is Json

pub type Verdict =
  | on_target
  | rightly_ruled_out
  | off_target(decimetres: Int)
  | overlooked  // She said that there was no path, but there is.
  | imagined    // She marked a spot, but there's no path.

pub fn Verdict.is_right(self) -> Bool { self is :on_target | :rightly_ruled_out }

pub type Question {
  pub readonly surface: Surface,
  pub readonly seating: Seating,
  pub readonly outcome: Outcome,
}
  claim reflection.is_true_of(@outcome, @surface, @seating.mouth(), @seating.ear())
  claim (@outcome is :heard(_)) == has_path(@surface, @seating.mouth(), @seating.ear())

pub fn Question.new(surface: Surface, seating: Seating) -> Question {
  claim result.surface == surface and result.seating == seating

  Question {
    surface,
    seating,
    outcome: reflection.reflect(surface, seating.mouth(), seating.ear()),
  }
}

pub fn Question.is_heard(self) -> Bool { @outcome is :heard(_) }
pub fn Question.is_blocked(self) -> Bool { @outcome is :blocked(_) }

pub fn Question.true_spot(self) -> Int? {
  claim match @outcome {
    :heard(path) => result is some(spot) and is_distance(spot, @surface.edge.from, path.bounce)
    else => result is none
  }

  :heard(path) = @outcome else return none
  spot = spot_of(@surface.edge, path.bounce)
  proof spot_is_distance(@surface.edge, path.bounce, spot)
  spot
}

// This is Pythagoras, to the nearest decimetre.
spec fn is_distance(decimetres: Int, from: Point, to: ExactPoint) -> Bool {
  opaque
  (dx, dy) = (to.x - from.x * to.scale, to.y - from.y * to.scale)
  is_nearest_root(decimetres, dx * dx + dy * dy, to.scale * to.scale)
}

// The square root of the fraction is at least `root - 1/2`, and less than `root + 1/2`.
spec fn is_nearest_root(root: Int, numerator: Int, denominator: Int) -> Bool {
  opaque
  root >= 0
    and (root == 0 or (2 * root - 1) * (2 * root - 1) * denominator <= 4 * numerator)
    and 4 * numerator < (2 * root + 1) * (2 * root + 1) * denominator
}

pub fn Question.judge(self, answer: Answer) -> Verdict {
  claim result.is_right() == match answer {
    :spot(spot) => @true_spot() is some(truth) and -10 <= spot - truth <= 10
    :no_path => not has_path(@surface, @seating.mouth(), @seating.ear())
  }

  // What she's told about a wrong answer is true too.
  claim match result {
    :on_target => answer is :spot(_)
    :rightly_ruled_out | :overlooked => answer == :no_path
    :off_target(miss) =>
      answer is :spot(spot) and @true_spot() is some(truth) and miss == (spot - truth).abs()
    :imagined => answer is :spot(_) and not has_path(@surface, @seating.mouth(), @seating.ear())
  }

  match (answer, @true_spot()) {
    (:spot(spot), some(truth)) => {
      miss = (spot - truth).abs()
      if miss <= tolerance { :on_target } else { :off_target(miss) }
    }
    (:spot(_), none) => :imagined
    (:no_path, some(_)) => :overlooked
    (:no_path, none) => :rightly_ruled_out
  }
}

// The spot at the far end of an edge.
pub fn last_spot(edge: Edge) -> Int {
  claim result >= 0 and result * result <= edge.squared_length() < (result + 1) * (result + 1)

  edge.squared_length().isqrt()
}

// The spot that's level with a point, which may be past either end of the edge.
pub fn spot_of(edge: Edge, point: ExactPoint) -> Int {
  claim is_level_with(result, edge, point)

  along = i128(edge.exact_reach_of(point))
  spot = nearest_root(along * along, i128(point.scale) * point.scale * edge.squared_length())
  if along < 0 { -spot } else { spot }
}

// The spot is the point's reach, divided by its scale and the edge's length, to the nearest whole.
pub spec fn is_level_with(spot: Int, edge: Edge, point: ExactPoint) -> Bool {
  along = reach(edge, point.unlimited())
  is_nearest_root(
    if along < 0 { -spot } else { spot },
    along * along,
    point.scale * point.scale * edge.squared_length(),
  )
}

fn nearest_root(numerator: i128, denominator: i128) -> Int {
  require numerator >= 0, denominator > 0
  claim is_nearest_root(result, numerator, denominator)

  halves = square_root(4 * numerator, denominator)
  (halves + 1) / 2
}

// Whether the answer can be judged by eye. It can't if the surface is tiny, if sound only skims it,
// or if a nod of someone's head would change the answer.
pub fn Question.is_fair(self) -> Bool {
  edge = @surface.edge
  if last_spot(edge) < shortest_surface { return false }
  match @outcome {
    :heard(path) =>
      spare_length(edge, path.bounce) >= margin and not @is_skimming() and @is_steady()
    :blocked(blockage) => spare_length(edge, blockage.bounce) >= margin and @is_steady()
    // If it missed by much more than this, nobody would be tempted.
    :beyond_end(point) => -90 <= spare_length(edge, point) <= -30
    :faces_away => false
  }
}

const shortest_surface = 30
const margin = 3

// How far a point is from the edge's nearer end. It's negative if the point is past that end.
fn spare_length(edge: Edge, point: ExactPoint) -> Int {
  spot = spot_of(edge, point)
  min(spot, last_spot(edge) - spot)
}

// Whether the sound meets the surface at a slope of less than one in eight.
fn Question.is_skimming(self) -> Bool {
  (edge, mouth, ear) = (@surface.edge, @seating.mouth(), @seating.ear())
  (edge.reach_of(ear) - edge.reach_of(mouth)).abs()
    > 8 * (edge.height_of(mouth) + edge.height_of(ear))
}

// Moving both people can swing a path about the very corner that it grazes, so each moves alone
// too.
fn Question.is_steady(self) -> Bool {
  (mouth, ear) = (@seating.mouth(), @seating.ear())
  [(margin, 0), (-margin, 0), (0, margin), (0, -margin)].all(((dx, dy)) => {
    moved_mouth = Point { x: mouth.x + dx, y: mouth.y + dy }
    moved_ear = Point { x: ear.x + dx, y: ear.y + dy }
    [(moved_mouth, moved_ear), (moved_mouth, ear), (mouth, moved_ear)].all(
      ((from, to)) => (reflection.reflect(@surface, from, to) is :heard(_)) == @is_heard()
    )
  })
}
