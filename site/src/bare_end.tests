// When a bare end is inked again, so that only Trim leaves a gap in the middle of a line's ink.
import json
import random
import ./example
import ./flick { merge_along, split_along }
import ./geometry { Point, snapped }
import ./helpers/inks { ink_of, look_like, lowest }
import ./helpers/scenes { posts }
import ./helpers/shapes { curve, line }
import ./helpers/sketches { draw_neatly, drawn_neatly, groups, reloaded, sketch_of, trim_across }
import ./neaten { neaten }
import ./sheet { Sheet }
import ./sketch { Sketch }

// Part of the line that the tests here carry on.
fn rail(from: F64, to: F64) -> List<Point> { line(from, 300.0, to, 300.0) }

// The rail is stroke 1, and has been cut back to the upright at x = 400.
fn cut_from(end: F64) -> Sketch {
  var sketch = sketch_of([line(400.0, 200.0, 400.0, 400.0), rail(200.0, end)])
  _ = neaten(edit sketch)
  sketch
}

test "a line that the button cut back is whole once it's carried on, in two strokes" {
  var sketch = cut_from(415.0)
  for trace in [rail(403.0, 421.0), rail(405.0, 600.0)] { sketch.draw(trace, 1.0) }
  expect look_like(ink_of(sketch, 1), [rail(200.0, 600.0)])
}

test "a line that's carried on in short strokes, with a press of Neaten after each, is whole" {
  var sketch = cut_from(412.0)
  for end in [419.0, 426.0, 433.0, 440.0] {
    sketch.draw(rail(end - 18.0, end), 1.0)
    _ = neaten(edit sketch)
  }

  sketch.draw(rail(430.0, 520.0), 1.0)
  expect look_like(ink_of(sketch, 1), [rail(200.0, 520.0)])
}

test "a short stroke that unites two lines leaves no hole where one was cut back to the other" {
  sketch = drawn_neatly([line(437.0, 301.0, 458.0, 300.0), rail(415.0, 441.0), rail(425.0, 449.0)])
  expect sketch.bundles.size == 1 and ink_of(sketch, 0).size == 1
  expect look_like(ink_of(sketch, 0), [rail(415.0, 458.0)], within: 1.0)
}

test "a post that was cut back twice is whole once it's carried on" {
  sketch = drawn_neatly([
    line(200.0, 300.0, 400.0, 500.0), line(250.0, 385.0, 450.0, 385.0),
    line(300.0, 250.0, 300.0, 416.0), line(308.0, 250.0, 308.0, 416.0),
    line(305.0, 400.0, 305.0, 600.0),
  ])
  expect look_like(ink_of(sketch, 2), [line(305.0, 250.0, 305.0, 600.0)], within: 1.0)
}

test "however slowly a line goes on, it's all inked once it's over a reach past its cut" (
  seed: u16,
  neatens_strokes: Bool,
) {
  var dice = random.new(seed), sketch = cut_from(412.0), end = 412.0
  while end < 450.0 {
    end += F64(1 + dice.below(8))
    trace = rail(end - 18.0, end)
    if neatens_strokes { draw_neatly(edit sketch, trace) } else { sketch.draw(trace, 1.0) }
    if dice.chance(0.5) { _ = neaten(edit sketch) }
    expect ink_of(sketch, 1).size == 1

    // The line itself doesn't grow for a stroke that goes on by only a pixel or two.
    reached = sketch.bundles[1].line.bounds.high.x
    expect reached > end - 3.0
    expect reached <= 420.1 or look_like(ink_of(sketch, 1), [rail(200.0, reached)])
  }
}

// Short strokes along one line and across a fence, in any order, among everything but Trim.
fn keeps_ink_whole(seed: u16) -> Bool {
  var dice = random.new(seed)
  (longest, lean) = (15.0 + 50.0 * dice.float(), 30.0 * dice.float())
  var sketch = sketch_of(
    [20.0, 45.0, 90.0].list().map(x => line(x - lean, -30.0, x + lean, 30.0).map(snapped))
  )
  for _ in 0..25 {
    (x, length) = (120.0 * dice.float(), longest * (0.5 + dice.float() / 2.0))
    trace = line(x - length, 4.0 * dice.float(), x, 4.0 * dice.float()).map(snapped)
    match dice.below(12) {
      0 | 1 => _ = neaten(edit sketch)
      2 => _ = merge_along(edit sketch, curve(trace))
      3 => _ = split_along(edit sketch, curve(line(x, -9.0, x, 9.0)))
      4 => sketch = reloaded(sketch)
      5..=7 => sketch.draw(trace, 1.0)
      else => draw_neatly(edit sketch, if dice.chance(0.5) { trace } else { trace.reversed() })
    }

    if sketch.bundles.any(bundle => ink_of(sketch, bundle.id()).size > 1) { return false }
  }

  true
}

test "without Trim, no line's ink is ever in pieces" (seed: u16) {
  set_time_limit(120s)
  expect keeps_ink_whole(seed)
}

test "with the switch off, a short trimmed end stays bare once a stroke takes it out of reach" {
  var sketch = sketch_of([line(400.0, 200.0, 400.0, 400.0), rail(200.0, 415.0)])
  expect trim_across(edit sketch, 410.0, 290.0, 410.0, 310.0) == :done
  sketch = reloaded(sketch)
  for trace in [rail(403.0, 421.0), rail(405.0, 600.0)] { sketch.draw(trace, 1.0) }
  expect look_like(ink_of(sketch, 1), [rail(200.0, 400.0), rail(421.0, 600.0)])
}

// One rail was cut back to the post from x = 415, and the other trimmed from x = 440.
const old_sheet = """
  \{"strokes":[
    \{"moves":[4000,2000,0,4000],"grain":1,"bundle":0,"status":"gathered"},
    \{"moves":[2000,3000,2150,0],"grain":1,"bundle":1,"status":"gathered",
      "finish":\{"bare":[\{"from":200,"to":215}],"squared":[200]}},
    \{"moves":[2000,4000,2400,0],"grain":1,"bundle":2,"status":"gathered",
      "finish":\{"bare":[\{"from":200,"to":240}],"squared":[200]}}
  ],"eagerness":5,"changed":"2027-01-01T00:00:00Z"}
  """

test "a sheet that doesn't say what bared its ends opens as it was, and gains no hole" {
  var sketch = json.decode<Sheet>(old_sheet).sketch()
  expect look_like(ink_of(sketch, 1), [rail(200.0, 400.0)])
  expect look_like(ink_of(sketch, 2), [line(200.0, 400.0, 400.0, 400.0)])
  for trace in [rail(403.0, 421.0), rail(405.0, 600.0), line(424.0, 400.0, 600.0, 400.0)] {
    sketch.draw(trace, 1.0)
  }

  expect look_like(ink_of(sketch, 1), [rail(200.0, 600.0)])
  expect look_like(ink_of(sketch, 2), [
    line(200.0, 400.0, 400.0, 400.0), line(440.0, 400.0, 600.0, 400.0),
  ])
}

test "with the switch on, a short trimmed end is inked again once a stroke takes it out of reach" {
  var sketch = sketch_of([line(400.0, 200.0, 400.0, 400.0), rail(200.0, 415.0)])
  expect trim_across(edit sketch, 410.0, 290.0, 410.0, 310.0) == :done
  for (from, to) in [(403.0, 421.0), (405.0, 600.0)] {
    draw_neatly(edit sketch, rail(from, to))
    expect look_like(ink_of(sketch, 1), [rail(200.0, to)])
  }
}

test "a trimmed end that a line goes past is inked up to a reach, or 8 pixels more with the switch" {
  (end, neatens_strokes, is_inked) =
    each((419.0, false, true), (421.0, false, false), (427.0, true, true), (429.0, true, false))
  var sketch = sketch_of([line(400.0, 200.0, 400.0, 400.0), rail(200.0, end)])
  expect trim_across(edit sketch, 410.0, 290.0, 410.0, 310.0) == :done
  trace = rail(end - 16.0, 600.0)
  if neatens_strokes { draw_neatly(edit sketch, trace) } else { sketch.draw(trace, 1.0) }
  expect look_like(
    ink_of(sketch, 1),
    if is_inked { [rail(200.0, 600.0)].list() } else { [rail(200.0, 400.0), rail(end, 600.0)] },
  )
}

test "a line that was cut back is carried on by a stroke, with no hole" {
  var sketch = drawn_neatly([line(400.0, 200.0, 400.0, 400.0), line(200.0, 300.0, 412.0, 300.0)])
  expect look_like(ink_of(sketch, 1), [line(200.0, 300.0, 400.0, 300.0)])
  draw_neatly(edit sketch, line(340.0, 300.0, 600.0, 300.0))
  expect look_like(ink_of(sketch, 1), [line(200.0, 300.0, 600.0, 300.0)])
  expect groups(sketch) == [[0], [1, 2]]
}

test "a cut end is inked again once short strokes take it out of reach, and leaves no hole" {
  var sketch = drawn_neatly([line(400.0, 200.0, 400.0, 400.0), line(200.0, 300.0, 412.0, 300.0)])
  for (from, to, inked_to) in [
    (385.0, 418.0, 400.0), (406.0, 424.0, 424.0), (410.0, 450.0, 450.0),
  ] {
    draw_neatly(edit sketch, line(from, 300.0, to, 300.0))
    expect sketch.bundles.size == 2
    expect look_like(ink_of(sketch, 1), [line(200.0, 300.0, inked_to, 300.0)])
  }
}

test "a post that's gone over follows the ground up, though that leaves over a reach bare" {
  post = line(400.0, 250.0, 400.0, 418.0)
  var sketch = drawn_neatly([posts()[0], post, line(200.0, 392.0, 700.0, 392.0), post])
  expect lowest(ink_of(sketch, 1)) == 395
  draw_neatly(edit sketch, line(400.0, 405.0, 400.0, 480.0))
  expect look_like(ink_of(sketch, 1), [line(400.0, 250.0, 400.0, 480.0)])
}

test "an end that was trimmed by 30 pixels stays bare when its line is carried on" {
  var sketch = drawn_neatly([posts()[0], posts()[4]])
  expect trim_across(edit sketch, 580.0, 420.0, 620.0, 420.0) == :done
  draw_neatly(edit sketch, line(600.0, 414.0, 600.0, 500.0))
  expect look_like(ink_of(sketch, 1), [
    line(600.0, 250.0, 600.0, 400.0), line(600.0, 430.0, 600.0, 500.0),
  ])
}

fn leaves_no_hole(traces: [List<Point>]) -> Bool {
  var sketch = Sketch()
  for id, trace in traces {
    draw_neatly(edit sketch, trace)
    if ink_of(sketch, id).size != 1 { return false }
  }

  true
}

test "a line that's feathered across others never gets a hole" (seed: u16) {
  set_time_limit(120s)
  var dice = random.new(seed), to = 0.0
  (longest, lean) = (25.0 + 50.0 * dice.float(), 30.0 * dice.float())
  var traces = [20.0, 90.0, 160.0].list().map(x => line(x - lean, -30.0, x + lean, 30.0))
  while to < 200.0 {
    length = longest * (0.5 + dice.float() / 2.0)
    to += 0.6 * length * dice.float()
    traces.push(line(to - length, 5.0 * dice.float(), to, 5.0 * dice.float()).map(snapped))
  }

  expect leaves_no_hole(traces)
}

test "no line of the example gets a hole when it's neatened as it's drawn" {
  set_time_limit(120s)
  expect leaves_no_hole(example.traces())
}

test "a whisker that's bare leaves no speck when it's gone over, and no hole if the line goes on" {
  var sketch = sketch_of(posts())
  _ = trim_across(edit sketch, 380.0, 410.0, 420.0, 410.0)
  (drawn_to, inked_to) = each((418.0, 400.0), (500.0, 500.0))
  sketch.draw(line(400.0, 300.0, 400.0, drawn_to), 1.0)
  expect look_like(ink_of(sketch, 2), [line(400.0, 250.0, 400.0, inked_to)])
}
