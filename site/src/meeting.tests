import ./geometry { Point }
import ./helpers/shapes { arc, branch, curve, diameter, eight, line, path, polar }

type Degrees = Int where 0 <= it < 360
type Length = Int where 60 <= it <= 900
type CrossingAngle = Int where 26 <= it <= 154
type ForkAngle = Int where 20 <= it <= 110
type BranchLength = Int where 150 <= it <= 600

fn meet(a: [Point], b: [Point]) -> Meeting { meeting(curve(a), curve(b)) }

fn looseness_of(a: [Point], b: [Point]) -> F64 {
  :run(found) = meet(a, b) else panic("They don't run together.")
  found
}

test "two tries at a line run together, whichever way each was drawn" {
  // A line of 400 has a wobble of 20, and these are 10 apart.
  level = line(0.0, 0.0, 400.0, 0.0)
  expect looseness_of(level, line(0.0, 10.0, 400.0, 10.0)).is_near(0.5, 0.001)
  expect looseness_of(level, line(400.0, 10.0, 0.0, 10.0)).is_near(0.5, 0.001)
  expect meet(level, line(0.0, 41.0, 400.0, 41.0)) == :apart
}

test "a stroke that overlaps the end of another and goes on continues it" {
  expect meet(line(0.0, 0.0, 200.0, 0.0), line(160.0, 3.0, 400.0, 3.0)) is :run(_)
  expect meet(line(0.0, 0.0, 200.0, 0.0), line(210.0, 0.0, 400.0, 0.0)) == :apart
}

test "a continuation may turn a corner and come back alongside" {
  hairpin = path([(150.0, 2.0), (205.0, 2.0), (205.0, 90.0), (0.0, 90.0)])
  expect meet(line(-300.0, 0.0, 200.0, 0.0), hairpin) is :run(_)
}

test "arcs that overlap at both ends run together" {
  expect meet(arc(100.0, -20.0, 200.0), arc(104.0, 160.0, 380.0)) is :run(_)
}

test "two tries at a figure of eight run together, though they cross in the middle" {
  expect meet(eight(200.0), eight(206.0)) is :run(_)
}

test "straight strokes that cross clash" (a: Length, b: Length, from: Degrees, by: CrossingAngle) {
  expect meet(diameter(F64(a), F64(from)), diameter(F64(b), F64(from + by))).is_clash()
}

test "long strokes don't run together even at a shallow crossing" {
  expect meet(diameter(400.0, 0.0), diameter(400.0, 12.0)) == :slight_fork
  expect meet(diameter(400.0, 0.0), diameter(400.0, 22.0)) == :fork
}

test "a branch off a stem is a fork" (length: BranchLength, stem: Degrees, turn: ForkAngle) {
  straight = branch(F64(length), F64(stem), 0.0)
  turning = branch(F64(length), F64(stem), F64(turn))
  for found in [meet(straight, turning), meet(turning.reversed(), straight)] {
    expect found == :fork or (turn < 30 and found == :slight_fork)
  }
}

test "a tangent to a circle forks from it" {
  expect meet(arc(100.0, 180.0, 360.0), line(250.0, 200.0, 550.0, 200.0)) == :fork
}

test "strokes that meet at a corner or a T don't run together" {
  level = line(0.0, 0.0, 200.0, 0.0)
  expect meet(level, line(200.0, 0.0, 200.0, 200.0)) == :apart
  expect meet(level, line(100.0, 0.0, 100.0, 200.0)) == :apart
}

test "a drawing that's made zoomed in is judged as it looked on the screen" {
  small = Curve.through(line(0.0, 0.0, 100.0, 0.0), 0.25)
  :run(found) =
    meeting(small, Curve.through(line(0.0, 2.5, 100.0, 2.5), 0.25)) else panic("No run.")
  expect found.is_near(0.5, 0.001)
}

test "a wide fork is a fork, however short its stem" {
  straight = line(0.0, 0.0, 300.0, 0.0)
  for (x, y) in [(130.0, 150.0), (30.0, 180.0), (-60.0, 150.0)] {
    expect meet(straight, path([(0.0, 1.0), (30.0, 1.0), (x, y)])) == :fork
  }
}

test "the far side of a narrow shape doesn't loosen a run along the near side" {
  hairpin = path([(0.0, 0.0), (400.0, 0.0), (400.0, 25.0), (300.0, 25.0)])
  expect looseness_of(hairpin, line(380.0, 25.0, 100.0, 25.0)) < 0.1
}

test "going on beside the last turn of a spiral isn't a fork" {
  turns = List.filled_by(160, i => polar(20.0 + F64(i) * 0.5, F64(i) * 5.0))
  expect looseness_of(turns[..120], turns[110..]) < 0.1
}
