// A sketch is every stroke that has been drawn, and the bundles that they're gathered into.
import ./bundle { Bundle, Status, Strokes, can_share_a_line, has_no_clash, no_clash_within }
import ./finish { Finish }
import ./gathering { Eagerness, is_inked_throughout, usual_eagerness }
import ./geometry { Bounds, Point }
import ./inking { Inking }
import ./join { Join }
import ./merging { Merger, merged }
import ./settling {
  changes_only_what_it_joins, holds, is_among, pinned_count, settle, settle_all, times_held,
}
import ./stroke { Stroke, clash }

pub type Sketch {
  pub readonly strokes: Strokes = [],
  pub readonly bundles: List<Bundle> = [],
  pub readonly eagerness: Eagerness,
}
  // No two strokes are the same one, and every stroke is in exactly one bundle.
  claim every i, stroke in @strokes { stroke.id == i }
  claim every stroke: Frozen<Stroke> { times_held(@bundles, stroke) == @strokes.count_of(stroke) }

// The same rule, by ids: a bundle's strokes are the sketch's own, and no other bundle has one.
pub proof fn bundles_are_apart(sketch: Sketch) {
  claim every bundle in sketch.bundles {
    every stroke in bundle.strokes {
      0 <= stroke.id < sketch.strokes.size and identical(sketch.strokes[stroke.id], stroke)
    }
  }

  claim every i, first in sketch.bundles {
    every j, second in sketch.bundles {
      every a in first.strokes {
        every b in second.strokes { i == j or a.id != b.id }
      }
    }
  }

  prove every bundle in sketch.bundles {
    every stroke in bundle.strokes {
      0 <= stroke.id < sketch.strokes.size and identical(sketch.strokes[stroke.id], stroke)
    }
  } by {
    count_of_identical(sketch.strokes, stroke)
  }

  prove every stroke: Frozen<Stroke> { sketch.strokes.count_of(stroke) <= 1 }
}

pub fn Sketch.new(eagerness: Eagerness = usual_eagerness) -> Sketch { Sketch { eagerness } }

// A stroke from an earlier visit. Those with the same number for their bundle were together, and
// the earliest of them has its joins and its finish.
pub data Filed {
  trace: List<Point>,
  grain: F64,
  bundle: Int,
  status: Status,
  joins: List<Join> = [],
  finish: Frozen<Finish> = Frozen.of(Finish {}),
} where trace.size > 0

pub fn Filed.is_with(self, other: Filed) -> Bool {
  @bundle == other.bundle and @status == other.status
}

// If strokes that were together can't be, as when a sheet has been damaged or was kept under looser
// rules, they're gathered anew, among themselves. What was lifted or shaped by hand still is, but a
// finish is only kept on the line that it was made for.
pub fn Sketch.restored(filed: [Filed], eagerness: Eagerness) -> Sketch {
  claim result.strokes.size == filed.size and result.eagerness == eagerness
  claim every i, each in filed { identical(result.strokes[i].trace, each.trace) }
  claim every bundle in result.bundles { has_only_its_own(bundle, filed) }
  claim every bundle in result.bundles {
    bundle.status == :gathered or has_all_its_own(bundle, result.strokes, filed)
  }

  var strokes = Strokes()
  for id, each in filed { strokes.push(Frozen.of(Stroke(id, each.trace, each.grain))) }

  var bundles = List<Bundle>(), rest = copy strokes
  while not rest.is_empty() {
    invariant every stroke: Frozen<Stroke> {
      times_held(bundles, stroke) + rest.count_of(stroke) == strokes.count_of(stroke)
    }

    // Strokes that were filed together all leave `rest` at once.
    invariant every stroke in rest {
      every other in strokes {
        not filed[other.id].is_with(filed[stroke.id]) or rest.count_of(other) > 0
      }
    }

    first = filed[rest[0].id]
    together = rest.filter(stroke => filed[stroke.id].is_with(first))
    rest.retain(stroke => not filed[stroke.id].is_with(first))
    parts = rebundled(together, first.status, first.joins, first.finish, eagerness)
    prove every part in parts {
      part.status == :gathered or has_all_its_own(part, strokes, filed)
    } by {
      spec own = strokes.filter(stroke => are_filed_together(filed, stroke.id, part.strokes[0].id))
      prove together.count_of(part.strokes[0]) > 0
      prove every stroke in own { together.count_of(stroke) > 0 }
      prove every stroke in together { own.count_of(stroke) > 0 } by {
        prove strokes.count_of(stroke) > 0
        proof count_of_identical(strokes, stroke)
        prove are_filed_together(filed, stroke.id, part.strokes[0].id)
      }

      if has_no_clash(own) { no_clash_within(together, own) }
    }

    bundles.append(parts)
  }

  Sketch { strokes, bundles, eagerness }
}

fn rebundled(
  strokes: Strokes,
  status: Status,
  joins: List<Join>,
  finish: Frozen<Finish>,
  eagerness: Eagerness,
) -> List<Bundle> {
  require not strokes.is_empty()
  claim every stroke: Frozen<Stroke> { times_held(result, stroke) == strokes.count_of(stroke) }
  claim every bundle in result { bundle.status == status }
  claim every bundle in result {
    every stroke in bundle.strokes { strokes.count_of(stroke) > 0 }
  }

  claim if can_share_a_line(strokes, status) {
    result.size == 1 and identical(result[0].strokes, strokes)
  }

  if Bundle.of(strokes, if status == :gathered { [] } else { joins }, status) is some(bundle) {
    return [bundle.with_finish(finish) else bundle]
  }

  parts = settle_all(strokes, eagerness)
  if status == :gathered { parts } else { parts.map(part => part.with_status(status)) }
}

// Whether a bundle has only strokes that were filed together, and the status that they had.
pub spec fn has_only_its_own(bundle: Bundle, filed: [Filed]) -> Bool {
  every stroke in bundle.strokes {
    0 <= stroke.id < filed.size and filed[stroke.id].status == bundle.status
  }
    and every a in bundle.strokes {
      every b in bundle.strokes { filed[a.id].bundle == filed[b.id].bundle }
    }
}

// Whether a bundle has all the strokes that were filed with its first, unless two of them clash.
pub spec fn has_all_its_own(bundle: Bundle, strokes: [Frozen<Stroke>], filed: [Filed]) -> Bool {
  own = strokes.filter(stroke => are_filed_together(filed, stroke.id, bundle.strokes[0].id))
  not has_no_clash(own) or every stroke in own { holds(bundle, stroke) }
}

pub spec fn are_filed_together(filed: [Filed], a: Int, b: Int) -> Bool {
  0 <= a < filed.size and 0 <= b < filed.size and filed[a].is_with(filed[b])
}

pub fn Sketch.bounds(self) -> Bounds? {
  points = @strokes.flat_map(stroke => stroke.trace)
  if points.is_empty() { none } else { Bounds.around(points) }
}

// Adds a stroke. The bundle that it ends up in becomes the last.
pub fn Sketch.draw(edit self, trace: [Point], grain: F64) {
  require not trace.is_empty()
  spec id = old @strokes.size

  // The stroke is kept as it was drawn, and so is every earlier one.
  claim @strokes.size == id + 1 and identical(@strokes[id].trace, trace)
  claim identical(@strokes[..id], old @strokes) and @eagerness == old @eagerness
  claim changes_only_what_it_joins(@strokes[id], old @bundles, @bundles, @eagerness)

  // It never joins two bundles that the artist has shaped, so it can't undo a split.
  claim pinned_count(@bundles) == pinned_count(old @bundles)

  // Nor can it take such a bundle's ink off its strokes.
  claim @bundles.last() is some(home) and (home.status == :gathered or is_inked_throughout(home))

  stroke = Frozen.of(Stroke(@strokes.size, trace, grain))
  @strokes.push(stroke)
  settle(edit @bundles, stroke, @eagerness)
}

// The position of the bundle that holds a stroke.
pub fn Sketch.home_of(self, id: Int) -> Int? {
  @bundles.find_where(bundle => bundle.strokes.any(stroke => stroke.id == id))
}

// Makes one bundle of those at two positions, or fails with the reason why it can't.
pub fn Sketch.merge(edit self, first: Int, second: Int, merger: Merger) {
  require 0 <= first < second < @bundles.size
  claim identical(@strokes, old @strokes)
  claim if fails { identical(self, old self) }
  claim if succeeds {
    @bundles.size == old @bundles.size - 1
      and @bundles[first].status == :pinned
      and is_inked_throughout(@bundles[first])
      and identical(
        @bundles[first].strokes,
        old @bundles[first].strokes + old @bundles[second].strokes,
      )
  }

  claim every i, bundle in old @bundles { i == first or i == second or is_among(bundle, @bundles) }

  both = merged(@bundles[first], @bundles[second], merger)
  @bundles[first] = both
  _ = @bundles.remove(second)
}

// Moves some of a bundle's strokes to a new bundle. Returns false if either would be empty.
pub fn Sketch.split(edit self, at: Int, leaving: [Int]) -> Bool {
  require 0 <= at < @bundles.size
  spec held = old @bundles[at].strokes
  claim identical(@strokes, old @strokes)
  claim if result { @bundles.size == old @bundles.size + 1 } else { identical(self, old self) }
  claim result
    == (held.any(each => leaving.has(each.id)) and held.any(each => not leaving.has(each.id)))
  claim if result {
    (kept, left) = (@bundles[at], @bundles[@bundles.size - 1])
    kept.status == :pinned
      and kept.strokes.all(each => not leaving.has(each.id))
      and left.status == :pinned
      and left.strokes.all(each => leaving.has(each.id))
  }

  claim every i, bundle in old @bundles { i == at or identical(@bundles[i], bundle) }

  (kept, left) = @bundles[at].divided(leaving) else return false
  @bundles[at] = kept
  @bundles.push(left)
  true
}

// Takes the ink off a bundle, or puts it back. Its strokes stay, as ghosts.
pub fn Sketch.set_lifted(edit self, at: Int, is_lifted: Bool) {
  require 0 <= at < @bundles.size
  claim identical(@strokes, old @strokes)
    and identical(@bundles[at].strokes, old @bundles[at].strokes)
  claim (@bundles[at].status == :lifted) == is_lifted
  claim identical(@bundles[at].finish, old @bundles[at].finish)
  claim every i, bundle in old @bundles { i == at or identical(@bundles[i], bundle) }

  @bundles[at] = @bundles[at].with_status(if is_lifted { :lifted } else { :pinned })
}

// The ink of each bundle that isn't lifted.
pub fn Sketch.inkings(self) -> List<Inking> {
  @inked().map(bundle => Inking(bundle.line, bundle.finish))
}

// Gives each of those a finish, in the same order. This is all that Trim and the Neaten button can
// do.
pub fn Sketch.refinish(edit self, finishes: [Finish]) {
  claim differs_only_in_finish(self, old self)
  claim every i, bundle in old @bundles {
    bundle.status != :lifted or identical(@bundles[i], bundle)
  }

  var next = 0
  for at in 0..@bundles.size {
    if @bundles[at].status == :lifted { continue }
    @bundles[at] =
      @bundles[at].with_finish(Frozen.of(finishes[next])) else panic("A tail is out of reach.")
    next += 1
  }
}

// Gives a finish to the last bundle alone.
pub fn Sketch.refinish_last(edit self, finish: Finish) {
  require not @bundles.is_empty()
  claim differs_only_in_last_finish(self, old self)

  at = @bundles.size - 1
  @bundles[at] = @bundles[at].with_finish(Frozen.of(finish)) else panic("A tail is out of reach.")
}

pub spec fn differs_only_in_last_finish(sketch: Sketch, earlier: Sketch) -> Bool {
  differs_only_in_finish(sketch, earlier) and every i, bundle in earlier.bundles {
    i == earlier.bundles.size - 1 or identical(sketch.bundles[i], bundle)
  }
}

// The last bundle has the new stroke, so it's none of those that the stroke had to leave alone.
pub proof fn still_changes_only_what_it_joins(before: Sketch, drawn: Sketch, mended: Sketch) {
  require drawn.strokes.size == before.strokes.size + 1

  stroke = drawn.strokes[before.strokes.size]

  require changes_only_what_it_joins(stroke, before.bundles, drawn.bundles, drawn.eagerness)
  require differs_only_in_last_finish(mended, drawn)

  claim changes_only_what_it_joins(stroke, before.bundles, mended.bundles, mended.eagerness)

  proof bundles_are_apart(before)
  prove every bundle in before.bundles {
    not is_among(bundle, drawn.bundles) or is_among(bundle, mended.bundles)
  }
}

// Whether every stroke is the same and in the same bundle, which has the same line and status.
pub spec fn differs_only_in_finish(sketch: Sketch, earlier: Sketch) -> Bool {
  identical(sketch.strokes, earlier.strokes)
    and sketch.eagerness == earlier.eagerness
    and sketch.bundles.size == earlier.bundles.size
    and every i, bundle in earlier.bundles {
      identical(sketch.bundles[i].strokes, bundle.strokes)
        and identical(sketch.bundles[i].line, bundle.line)
        and sketch.bundles[i].status == bundle.status
    }
}

// The bundles that aren't lifted.
pub fn Sketch.inked(self) -> List<Bundle> { @bundles.filter(bundle => bundle.status != :lifted) }

// Gathers the strokes again, as if the pad had always been this eager. What the artist has split,
// merged, lifted, trimmed or neatened is left alone.
pub fn Sketch.regather(edit self, eagerness: Eagerness) {
  claim identical(@strokes, old @strokes) and @eagerness == eagerness
  claim every bundle in old @bundles {
    (bundle.status == :gathered and bundle.finish.is_plain()) or is_among(bundle, @bundles)
  }

  var loose = Strokes()
  for i, bundle in @bundles {
    invariant every stroke: Frozen<Stroke> {
      loose.count_of(stroke)
        == times_held(@bundles[..i].filter(each => each.is_untouched()), stroke)
    }

    if bundle.is_untouched() { loose.extend(bundle.strokes) }
  }

  loose.sort_by(stroke => stroke.id)
  @bundles = @bundles.filter(bundle => not bundle.is_untouched()) + settle_all(loose, eagerness)
  @eagerness = eagerness
}
