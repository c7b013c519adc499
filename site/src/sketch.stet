// A sketch is every stroke that has been drawn, and the bundles that they're gathered into.
import ./bundle { Bundle, Status, Strokes }
import ./gathering { Eagerness, merged, usual_eagerness }
import ./geometry { Bounds, Point }
import ./settling {
  changes_only_what_it_joins, is_among, pinned_count, settle, settle_all, times_held,
}
import ./stroke { Stroke }

pub type Sketch {
  pub readonly strokes: Strokes = [],
  pub readonly bundles: List<Bundle> = [],
  pub readonly eagerness: Eagerness,
}
  // No two strokes are the same one, and every stroke is in exactly one bundle.
  claim every i, stroke in @strokes { stroke.id == i }
  claim every stroke: Frozen<Stroke> { times_held(@bundles, stroke) == @strokes.count_of(stroke) }

pub fn Sketch.new(eagerness: Eagerness = usual_eagerness) -> Sketch { Sketch { eagerness } }

// A stroke from an earlier visit. Those with the same number for their bundle were together.
pub data Filed { trace: List<Point>, grain: F64, bundle: Int, status: Status } where trace.size > 0

// If strokes that were together can't be, as when a sheet has been damaged or was kept under looser
// rules, they're gathered anew.
pub fn Sketch.restored(filed: [Filed], eagerness: Eagerness) -> Sketch {
  claim result.strokes.size == filed.size
  claim every i, each in filed { identical(result.strokes[i].trace, each.trace) }

  var strokes = Strokes()
  for id, each in filed { strokes.push(Frozen.of(Stroke(id, each.trace, each.grain))) }

  var bundles = List<Bundle>(), rest = copy strokes
  while not rest.is_empty() {
    invariant every stroke: Frozen<Stroke> {
      times_held(bundles, stroke) + rest.count_of(stroke) == strokes.count_of(stroke)
    }

    first = filed[rest[0].id]
    together = rest.filter(stroke => filed[stroke.id].bundle == first.bundle)
    rest.retain(stroke => filed[stroke.id].bundle != first.bundle)
    if Bundle.of(together, first.status) is some(bundle) {
      bundles.push(bundle)
    } else {
      bundles.append(settle_all(together, eagerness))
    }
  }

  Sketch { strokes, bundles, eagerness }
}

pub fn Sketch.bounds(self) -> Bounds? {
  points = @strokes.flat_map(stroke => stroke.trace)
  if points.is_empty() { none } else { Bounds.around(points) }
}

// Adds a stroke. The bundle that it ends up in becomes the last.
pub fn Sketch.draw(edit self, trace: [Point], grain: F64) {
  require not trace.is_empty()
  spec id = old @strokes.size

  // The stroke is kept as it was drawn, and so is every earlier one.
  claim @strokes.size == id + 1 and identical(@strokes[id].trace, trace)
  claim identical(@strokes[..id], old @strokes) and @eagerness == old @eagerness
  claim changes_only_what_it_joins(@strokes[id], old @bundles, @bundles, @eagerness)

  // It never joins two bundles that the artist has shaped, so it can't undo a split.
  claim pinned_count(@bundles) == pinned_count(old @bundles)

  stroke = Frozen.of(Stroke(@strokes.size, trace, grain))
  @strokes.push(stroke)
  settle(edit @bundles, stroke, @eagerness)
}

// The position of the bundle that holds a stroke.
pub fn Sketch.home_of(self, id: Int) -> Int? {
  @bundles.find_where(bundle => bundle.strokes.any(stroke => stroke.id == id))
}

// Makes one bundle of those at two positions, or fails with the reason why it can't.
pub fn Sketch.merge(edit self, first: Int, second: Int) {
  require 0 <= first < second < @bundles.size
  claim identical(@strokes, old @strokes)
  claim if fails { identical(self, old self) }
  claim if succeeds {
    @bundles.size == old @bundles.size - 1
      and @bundles[first].status == :pinned
      and identical(
        @bundles[first].strokes,
        old @bundles[first].strokes + old @bundles[second].strokes,
      )
  }

  claim every i, bundle in old @bundles { i == first or i == second or is_among(bundle, @bundles) }

  both = merged(@bundles[first], @bundles[second])
  @bundles[first] = both
  _ = @bundles.remove(second)
}

// Moves some of a bundle's strokes to a new bundle. Returns false if either would be empty.
pub fn Sketch.split(edit self, at: Int, leaving: [Int]) -> Bool {
  require 0 <= at < @bundles.size
  claim identical(@strokes, old @strokes)
  claim if result { @bundles.size == old @bundles.size + 1 } else { identical(self, old self) }
  claim if result {
    @bundles[at].status == :pinned and @bundles[@bundles.size - 1].status == :pinned
  }

  claim every i, bundle in old @bundles { i == at or identical(@bundles[i], bundle) }

  (kept, left) = @bundles[at].divided(leaving) else return false
  @bundles[at] = kept
  @bundles.push(left)
  true
}

// Takes the ink off a bundle, or puts it back. Its strokes stay, as ghosts.
pub fn Sketch.set_lifted(edit self, at: Int, is_lifted: Bool) {
  require 0 <= at < @bundles.size
  claim identical(@strokes, old @strokes)
    and identical(@bundles[at].strokes, old @bundles[at].strokes)
  claim (@bundles[at].status == :lifted) == is_lifted
  claim every i, bundle in old @bundles { i == at or identical(@bundles[i], bundle) }

  @bundles[at] = @bundles[at].with_status(if is_lifted { :lifted } else { :pinned })
}

// The bundles that have ink.
pub fn Sketch.inked(self) -> List<Bundle> { @bundles.filter(bundle => bundle.status != :lifted) }

// Gathers the strokes again, as if the pad had always been this eager. What the artist has split,
// merged or lifted is left alone.
pub fn Sketch.regather(edit self, eagerness: Eagerness) {
  claim identical(@strokes, old @strokes) and @eagerness == eagerness
  claim every bundle in old @bundles { bundle.status == :gathered or is_among(bundle, @bundles) }

  var loose = Strokes()
  for i, bundle in @bundles {
    invariant every stroke: Frozen<Stroke> {
      loose.count_of(stroke)
        == times_held(@bundles[..i].filter(each => each.status == :gathered), stroke)
    }

    if bundle.status == :gathered { loose.extend(bundle.strokes) }
  }

  loose.sort_by(stroke => stroke.id)
  @bundles = @bundles.filter(bundle => bundle.status != :gathered) + settle_all(loose, eagerness)
  @eagerness = eagerness
}
