// A curve that's drawn in short strokes mustn't gain a corner where they miss each other.
import random
import ./corner { corners }
import ./curve { Curve }
import ./geometry { Point, point, snapped }
import ./helpers/generated { Sway, feathered }
import ./helpers/inks { sharpest_turn_in }
import ./helpers/shapes { path, polar }
import ./helpers/sketches { sketch_of }

type Kind = jaw | wave | ring
type Radius = Int where 40 <= it <= 120

// The radius is that of the tightest bend.
fn outline(kind: Kind, radius: Radius) -> List<Point> {
  List.filled_by(201, i => {
    x = 2.0 * F64(i - 100)
    match kind {
      :jaw => point(x / 1.5, -(x / 1.5).powi(2) / F64(2 * radius))
      :wave => point(x, 1600.0 / F64(radius) * (x / 40.0).sin())
      :ring => point((x / 58.0).cos(), (x / 58.0).sin()) * F64(radius)
    }
  })
}

// A corner turns by 37 degrees or more, and these curves by up to 14.
fn sharpest_turn_of(strokes: [List<Point>]) -> F64 {
  sketch_of(strokes).bundles.map(bundle => sharpest_turn_in(bundle.line)).max() else 0.0
}

test "four short strokes round a dip aren't inked as a V" {
  dip = [
    path([(200.0, 285.0), (230.0, 310.0), (246.0, 322.0), (260.0, 328.0)]),
    path([(236.0, 311.0), (252.0, 322.0), (261.0, 326.0), (280.0, 327.0)]),
    path([
      (255.0, 329.0), (265.0, 333.0), (275.0, 334.0), (286.0, 332.0), (295.0, 328.0),
      (313.0, 317.0),
    ]),
    path([(280.0, 325.0), (297.0, 320.0), (314.0, 310.0), (341.0, 288.0)]),
  ]
  expect sketch_of(dip).bundles.size == 1 and sharpest_turn_of(dip) <= 22.0
}

test "a curve of short strokes gains no corner" (
  kind: Kind,
  radius: Radius,
  sway: Sway,
  seed: u16,
) {
  expect sharpest_turn_of(feathered(outline(kind, radius), sway, seed)) <= 30.0
}

// It only happened to about 2 in 100 of these, which generated inputs could miss.
test "360 tight curves that are drawn loosely in short strokes gain no corner" {
  set_time_limit(120s)
  for kind in Kind.all {
    for seed in 0..120 {
      expect sharpest_turn_of(feathered(outline(kind, 40 + seed % 41), 6, u16(seed))) <= 30.0
    }
  }
}

test "two strokes that end on either side of a crest don't make a corner of it" {
  expect sharpest_turn_of(feathered(outline(:wave, 66), 6, 1338)) <= 30.0
}

// An octagon with sides of about 100 pixels, whose corners are bends of some radius.
fn octagon(radius: F64, spin: Int) -> List<Point> {
  List.filled_by(72, i => {
    corner = F64(spin + 45 * (i / 9))
    polar(130.0 - radius, corner) + polar(radius, corner + 5.625 * F64(i % 9 - 4)) - polar(0.0, 0.0)
  })
}

// How many corners 50 such octagons have in all, if they're sketched in strokes of 70 pixels. Each
// stroke misses by up to 2, and each of its points by up to half of `shake`.
fn corners_sketched(radius: F64, shake: F64) -> Int {
  List.filled_by(50, seed => seed).sum(seed => {
    aim = Curve.through(octagon(radius, seed), 1.25, is_closed: true)
    var dice = random.new(u64(seed)), strokes = List<List<Point>>()
    for start in 0..aim.steps() by 7 {
      miss = point(dice.float() - 0.5, dice.float() - 0.5) * 4.0
      strokes.push(List.filled_by(15, i => {
        snapped(
          aim.point_at(start + i) + miss + point(dice.float() - 0.5, dice.float() - 0.5) * shake
        )
      }))
    }

    sketch_of(strokes).bundles.sum(bundle => corners(bundle.line).size)
  })
}

// README.md gives this limit. Looser rules that won corners back put many on the rounded one.
test "an octagon of short strokes keeps its corners unless they shake, and a rounded one stays round" {
  set_time_limit(120s)
  expect corners_sketched(0.0, 0.0) >= 380
  expect corners_sketched(0.0, 2.0) >= 240
  expect corners_sketched(50.0, 2.0) <= 2
}
