// A sketch as it's kept between visits: the rough strokes, which bundle each is in, where lines
// were joined, and what Trim and Neaten did. The ink is worked out again from those.
import json { Json }
import ./bundle { Bundle, Status }
import ./finish { Finish }
import ./gathering { Eagerness }
import ./geometry { Point, point }
import ./join { Join }
import ./sketch { Filed, Sketch, bundles_are_apart }

// These are in tenths of a unit: the first point's x and y, and then each move from there.
type Moves = List<Int> where it.size >= 2

type Grain = F64 where 0.01 <= it <= 100.0

// A bundle's joins and finish are kept with its earliest stroke, unless there's nothing to keep.
pub data KeptStroke {
  moves: Moves,
  grain: Grain,
  bundle: Int,
  status: Status,
  finish: Frozen<Finish>? = none,
  joins: List<Join>? = none,
}

pub data Sheet { strokes: List<KeptStroke>, eagerness: Eagerness, changed: Moment }

pub KeptStroke is Json
pub Sheet is Json { removed = ["based_on"] }

pub fn Sheet.of(sketch: Sketch, changed: Moment) -> Sheet {
  claim result.strokes.size == sketch.strokes.size and result.eagerness == sketch.eagerness
  claim every i, stroke in sketch.strokes { result.strokes[i].moves == moves_along(stroke.trace) }
  claim every at, bundle in sketch.bundles {
    every stroke in bundle.strokes {
      result.strokes[stroke.id].bundle == at and result.strokes[stroke.id].status == bundle.status
    }
  }

  claim every bundle in sketch.bundles {
    every stroke in bundle.strokes {
      stroke.id != bundle.id()
        or bundle.finish.is_plain()
        or identical(result.strokes[stroke.id].finish, some(bundle.finish))
    }
  }

  claim every bundle in sketch.bundles {
    every stroke in bundle.strokes {
      stroke.id != bundle.id()
        or bundle.joins.is_empty()
        or identical(result.strokes[stroke.id].joins, some(bundle.joins))
    }
  }

  proof bundles_are_apart(sketch)
  var homes = List.filled(sketch.strokes.size, 0)
  for at, bundle in sketch.bundles {
    invariant every done in 0..at {
      every stroke in sketch.bundles[done].strokes { homes[stroke.id] == done }
    }

    for stroke in bundle.strokes {
      invariant homes.size == sketch.strokes.size

      homes[stroke.id] = at
    }
  }

  strokes = sketch.strokes.map(stroke => KeptStroke {
    moves: moves_along(stroke.trace),
    grain: stroke.gist.grain,
    bundle: homes[stroke.id],
    status: sketch.bundles[homes[stroke.id]].status,
    finish: finish_kept_with(stroke.id, sketch.bundles[homes[stroke.id]]),
    joins: joins_kept_with(stroke.id, sketch.bundles[homes[stroke.id]]),
  })

  Sheet { strokes, eagerness: sketch.eagerness, changed }
}

fn finish_kept_with(id: Int, bundle: Bundle) -> Frozen<Finish>? {
  if bundle.finish.is_plain() or id != bundle.id() { none } else { bundle.finish }
}

fn joins_kept_with(id: Int, bundle: Bundle) -> List<Join>? {
  if bundle.joins.is_empty() or id != bundle.id() { none } else { bundle.joins }
}

pub fn Sheet.sketch(self) -> Sketch {
  claim result.strokes.size == @strokes.size and result.eagerness == @eagerness
  claim every i, kept in @strokes { identical(result.strokes[i].trace, kept.trace()) }

  Sketch.restored(@filed(), @eagerness)
}

pub fn Sheet.filed(self) -> List<Filed> {
  claim result.size == @strokes.size
  claim every i, kept in @strokes {
    result[i].bundle == kept.bundle and result[i].status == kept.status
  }

  @strokes.map(kept => Filed {
    trace: kept.trace(),
    grain: kept.grain,
    bundle: kept.bundle,
    status: kept.status,
    joins: kept.joins else [],
    finish: kept.finish else Frozen.of(Finish {}),
  })
}

fn moves_along(trace: [Point]) -> List<Int> {
  var moves = List<Int>(), last = point(0.0, 0.0)
  for each in trace {
    here = (each * 10.0).map(tenths => tenths.round())
    moves.push((here.x - last.x).to_int_clamped())
    moves.push((here.y - last.y).to_int_clamped())
    last = here
  }

  moves
}

pub fn KeptStroke.trace(self) -> List<Point> {
  var trace = List<Point>(), here = point(0.0, 0.0)
  for i in 0..@moves.size / 2 {
    here += point(F64(@moves[2 * i]), F64(@moves[2 * i + 1]))
    trace.push(here / 10.0)
  }

  trace
}
