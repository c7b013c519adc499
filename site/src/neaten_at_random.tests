// What has to hold however Trim and Neaten are used, among strokes, splits, merges and lifts. The
// ink is read back from the liner's path, and measured with code that the pad doesn't share.
import random
import ./bundle { Bundle, Status, Strokes }
import ./curve { Curve }
import ./end { ends_of }
import ./flick { lift_along, merge_along, split_along }
import ./geometry { Point, path_length, point, snapped }
import ./helpers/inks { pieces_of }
import ./helpers/readback { parts_of }
import ./helpers/ruler { gap_to }
import ./helpers/shapes { unit }
import ./helpers/sketches { draw_neatly, reloaded }
import ./inheritance { inked_by_switch }
import ./neaten { neaten }
import ./neaten_drawn { last_mended, neaten_drawn }
import ./pen { Pen }
import ./sketch { Sketch }
import ./trim { trim_along }

type Act = draw | redraw | neaten | trim | split | merge | lift | regather

// A line, an arc, a loop or a zigzag, on so small a patch that its ends are near others.
fn any_trace(edit dice: random.Rng) -> List<Point> {
  var trace: List<Point> = [point(dice.float(), dice.float()) * 160.0]
  var heading = 6.3 * dice.float()
  (steps, kind) = (dice.below(60), dice.below(4))
  bend = [0.0, 0.04 * dice.float(), 0.3 * dice.float(), 0.0][kind]
  for i in 0..steps {
    heading += if kind == 3 and dice.chance(0.1) { 4.0 * dice.float() - 2.0 } else { bend }
    trace.push(trace[i] + unit(heading) * 4.0)
  }

  trace.map(snapped)
}

fn any_flick(sketch: Sketch, edit dice: random.Rng) -> Curve {
  line = sketch.bundles[dice.below(sketch.bundles.size)].line
  at = [0, line.steps(), dice.below(line.steps())][dice.below(3)]
  middle = line.points[at] + unit(6.3 * dice.float()) * (6.0 * dice.float())
  way = unit(6.3 * dice.float()) * 10.0
  Curve.through([middle - way, middle + way], 1.0)
}

fn perform(act: Act, edit sketch: Sketch, edit dice: random.Rng) {
  flick = any_flick(sketch, edit dice)
  match act {
    :draw => sketch.draw(any_trace(edit dice), [1.0, 1.0, 0.5, 2.0][dice.below(4)])
    :redraw => {
      stroke = sketch.strokes[dice.below(sketch.strokes.size)]
      shift = unit(6.3 * dice.float()) * (8.0 * dice.float())
      trace = stroke.trace[dice.below(stroke.trace.size) / 2..].map(at => snapped(at + shift))
      sketch.draw(trace, stroke.gist.grain)
    }
    :neaten => _ = neaten(edit sketch)
    :trim => _ = trim_along(edit sketch, flick)
    :split => _ = split_along(edit sketch, flick)
    :merge => _ = merge_along(edit sketch, flick)
    :lift => _ = lift_along(edit sketch, flick)
    :regather => sketch.regather(dice.below(11))
  }
}

fn worked_on(seed: u64, may_trim: Bool = true) -> Sketch {
  var dice = random.new(seed), sketch = Sketch()
  for _ in 0..=dice.below(10) { sketch.draw(any_trace(edit dice), 1.0) }
  likely = Act.all.list() + [Act.neaten, :neaten, :trim, :trim, :trim, :redraw]
  for _ in 0..dice.below(25) {
    act = likely[dice.below(likely.size)]
    perform(if act == :trim and not may_trim { :redraw } else { act }, edit sketch, edit dice)
  }

  sketch
}

fn tips(bundle: Bundle) -> List<Point> {
  pieces_of(bundle).flat_map(piece => [piece[0], piece[piece.size - 1]].list())
}

fn strays(bundle: Bundle) -> Bool {
  [own] = parts_of(Pen { nib: :liner }.path(bundle.line)) else panic("A line is one piece.")
  grain = bundle.line.grain
  reach = min(20.0 * grain, path_length(own) / 4.0)
  pieces_of(bundle).any(piece => piece.chunks(5).any(spots => {
    is_near_an_end = ends_of(bundle.line).any(end => (spots[0] - end).length() <= reach + grain)
    not is_near_an_end and not (gap_to(own, spots[0]) <= 1.5 * grain)
  }))
}

test "ink is only added or bent within reach of an end of the line that the pad inked" (seed: u16) {
  set_time_limit(120s)
  var sketch = worked_on(seed)
  _ = neaten(edit sketch)
  expect not sketch.bundles.any(strays)
  expect sketch.bundles.all(
    each => not Pen {}.finished_path(each.line, each.finish).contains("NaN")
  )
}

test "only Trim leaves a gap in the middle of a line's ink" (seed: u16) {
  set_time_limit(120s)
  expect worked_on(seed, may_trim: false).bundles.all(bundle => pieces_of(bundle).size <= 1)
}

test "a second press changes nothing, and nor does one after a reload" (seed: u16) {
  set_time_limit(120s)
  var sketch = worked_on(seed)
  _ = neaten(edit sketch)
  var back = reloaded(sketch)
  for bundle in sketch.bundles {
    expect back.bundles.any(other => other.line == bundle.line and other.finish == bundle.finish)
  }

  expect neaten(edit sketch) == 0 and neaten(edit back) == 0
}

// Whether a spot is on ink, other than the last few pixels of a piece that stops there.
fn is_on_ink(sketch: Sketch, spot: Point) -> Bool {
  pieces = sketch.inked().flat_map(pieces_of)
  pieces.count(piece => gap_to(piece, spot) <= 1.0) > 1 or pieces.any(piece => {
    from_spot = if piece[0] == spot { piece } else { piece.reversed() }
    start = List.filled_by(piece.size, i => i).find_where(i => path_length(from_spot[..=i]) > 2.0)
    start is some(i) and gap_to(from_spot[i..], spot) <= 1.0
  })
}

fn is_well_mended(before: Sketch) -> Bool {
  var after = copy before
  changed = neaten(edit after)
  moves_ends_well(before, after, changed, tip => is_on_ink(after, tip))
}

fn moves_ends_well(before: Sketch, after: Sketch, most: Int, is_landed: fn(Point) -> Bool) -> Bool {
  var moved = 0
  for i, bundle in after.bundles {
    // A stub that's cut right away may take another end's junction with it.
    if pieces_of(bundle).size < pieces_of(before.bundles[i]).size { return true }
  }

  for i, bundle in after.bundles {
    reach = min(20.0 * bundle.line.grain, bundle.line.length() / 4.0)
    for tip in tips(bundle) {
      shift = tips(before.bundles[i]).map(was => (was - tip).length()).min() else 0.0
      if shift < 0.02 { continue }
      moved += 1

      // The way round a corner's tip is a pixel or two longer than the line that the reach is on.
      if shift > reach + 2.0 * bundle.line.grain or not is_landed(tip) { return false }
    }
  }

  moved <= most
}

test "an end that Neaten moves is counted, goes no further than its reach, and is left on ink" (
  seed: u16,
) {
  set_time_limit(120s)
  expect is_well_mended(worked_on(seed))
}

test "two ends that lie along each other don't take turns to cut each other back" {
  expect is_well_mended(worked_on(each(1079, 1137, 1354, 4179)))
}

// A sketch that has been worked on, and then drawn on with each stroke's line mended.
fn draws_neatly(seed: u64, check: fn(Sketch, Sketch) -> Bool) -> Bool {
  var dice = random.new(seed + 1), sketch = worked_on(seed)
  for _ in 0..6 {
    earlier = copy sketch.bundles
    perform(if dice.chance(0.5) { :draw } else { :redraw }, edit sketch, edit dice)

    // Ends are mended from where they are once the switch has inked any that were outgrown.
    var unmended = copy sketch
    home = last_of(sketch)
    joined = earlier.filter(each => not sketch.bundles.has(each)).map(each => each.as_source())
    unmended.refinish_last(inked_by_switch(home.finish, home.line, joined))
    neaten_drawn(edit sketch, earlier)
    if not check(unmended, sketch) { return false }
  }

  true
}

fn last_of(sketch: Sketch) -> Bundle { sketch.bundles[sketch.bundles.size - 1] }

test "a stroke's line is mended just as it would be if every other line were looked at" (
  seed: u16,
) {
  set_time_limit(120s)
  expect draws_neatly(
    seed,
    (before, after) => last_of(after).finish.value == last_mended(before.inkings()),
  )
}

// An end may be cut back to another line's that only touches it. That one can't move, and this one
// may have no reach left to close the gap.
fn is_well_drawn(seed: u64) -> Bool {
  draws_neatly(seed, (before, after) => {
    others = after.inked()[..after.inked().size - 1].flat_map(tips)
    not strays(last_of(after))
      and moves_ends_well(before, after, tips(last_of(before)).size, tip => {
        is_on_ink(after, tip) or others.any(other => (other - tip).length() <= 2.02)
      })
  })
}

test "an end that a stroke mends goes no further than its reach, and is left on ink" (seed: u16) {
  set_time_limit(120s)
  expect is_well_drawn(seed)
}

test "an end whose reach runs out as a stroke mends it is left touching another line's end" {
  expect is_well_drawn(each(297, 2420, 2903))
}

test "an end that's cut back to touch another isn't then cut away from it" {
  expect is_well_drawn(each(15749, 31173, 34987, 45365, 61192))
}

fn gathering_of(sketch: Sketch) -> List<(Strokes, Frozen<Curve>, Status)> {
  sketch.bundles.map(bundle => (bundle.strokes, bundle.line, bundle.status))
}

test "the same strokes make the same bundles, whether or not their lines are mended" (seed: u16) {
  set_time_limit(120s)
  var dice = random.new(seed), plain = worked_on(seed), neat = copy plain
  for _ in 0..12 {
    perform(if dice.chance(0.4) { :draw } else { :redraw }, edit plain, edit dice)
    stroke = plain.strokes[plain.strokes.size - 1]
    draw_neatly(edit neat, stroke.trace, grain: stroke.gist.grain)
    expect neat.strokes == plain.strokes and gathering_of(neat) == gathering_of(plain)
  }
}
