// A sketch is every stroke that has been drawn, and the bundles that they're gathered into.
import ./bundle { Bundle, Status, Strokes }
import ./gathering { Eagerness, attraction, closeness_rank, gathered, merged, usual_eagerness }
import ./geometry { Bounds, Point }
import ./stroke { Stroke }

pub type Sketch {
  pub readonly strokes: Strokes = [],
  pub readonly bundles: List<Bundle> = [],
  pub readonly eagerness: Eagerness,
}
  // No two strokes are the same one, and every stroke is in exactly one bundle.
  claim every i, stroke in @strokes { stroke.id == i }
  claim every stroke: Frozen<Stroke> { times_held(@bundles, stroke) == @strokes.count_of(stroke) }

spec fn times_held(bundles: [Bundle], stroke: Frozen<Stroke>) -> Int {
  bundles.sum(bundle => bundle.strokes.count_of(stroke))
}

pub fn Sketch.new(eagerness: Eagerness = usual_eagerness) -> Sketch { Sketch { eagerness } }

// A stroke from an earlier visit. Those with the same number for their bundle were together.
pub data Filed { trace: List<Point>, grain: F64, bundle: Int, status: Status } where trace.size > 0

// If strokes that were together can't be, as when a sheet has been damaged, they're gathered anew.
pub fn Sketch.restored(filed: [Filed], eagerness: Eagerness) -> Sketch {
  claim result.strokes.size == filed.size
  claim every i, each in filed { identical(result.strokes[i].trace, each.trace) }

  var strokes = Strokes()
  for id, each in filed { strokes.push(Frozen.of(Stroke(id, each.trace, each.grain))) }

  var bundles = List<Bundle>(), rest = copy strokes
  while not rest.is_empty() {
    first = filed[rest[0].id]
    together = rest.filter(stroke => filed[stroke.id].bundle == first.bundle)
    rest.retain(stroke => filed[stroke.id].bundle != first.bundle)
    if Bundle.of(together, first.status) is some(bundle) {
      bundles.push(bundle)
    } else {
      bundles.append(settle_all(together, eagerness))
    }
  }

  Sketch { strokes, bundles, eagerness }
}

pub fn Sketch.bounds(self) -> Bounds? {
  points = @strokes.flat_map(stroke => stroke.trace)
  if points.is_empty() { none } else { Bounds.around(points) }
}

// Adds a stroke. The bundle that it ends up in becomes the last.
pub fn Sketch.draw(edit self, trace: [Point], grain: F64) {
  require not trace.is_empty()
  spec id = old @strokes.size

  // The stroke is kept as it was drawn, and so is every earlier one.
  claim @strokes.size == id + 1 and identical(@strokes[id].trace, trace)
  claim identical(@strokes[..id], old @strokes) and @eagerness == old @eagerness
  claim changes_only_what_it_joins(@strokes[id], old @bundles, @bundles, @eagerness)

  stroke = Frozen.of(Stroke(@strokes.size, trace, grain))
  @strokes.push(stroke)
  settle(edit @bundles, stroke, @eagerness)
}

// Each bundle is just as it was, ink and all, unless the stroke runs with it and has joined it.
spec fn changes_only_what_it_joins(
  stroke: Frozen<Stroke>,
  before: [Bundle],
  after: [Bundle],
  eagerness: Eagerness,
) -> Bool {
  home = after.last() else return false
  holds(home, stroke) and every bundle in before {
    is_among(bundle, after)
      or (attraction(Bundle(stroke), bundle, eagerness) is not none and is_inside(bundle, home))
  }
}

spec fn holds(bundle: Bundle, stroke: Frozen<Stroke>) -> Bool {
  bundle.strokes.count_of(stroke) > 0
}

spec fn is_inside(part: Bundle, whole: Bundle) -> Bool {
  every stroke: Frozen<Stroke> { not holds(part, stroke) or holds(whole, stroke) }
}

spec fn is_among(bundle: Bundle, bundles: [Bundle]) -> Bool { bundles.count_of(bundle) > 0 }

// The position of the bundle that holds a stroke.
pub fn Sketch.home_of(self, id: Int) -> Int? {
  @bundles.find_where(bundle => bundle.strokes.any(stroke => stroke.id == id))
}

// Makes one bundle of those at two positions, or fails with the reason why it can't.
pub fn Sketch.merge(edit self, first: Int, second: Int) {
  require 0 <= first < second < @bundles.size
  claim identical(@strokes, old @strokes)
  claim if fails { identical(self, old self) }
  claim if succeeds {
    @bundles.size == old @bundles.size - 1
      and identical(
        @bundles[first].strokes,
        old @bundles[first].strokes + old @bundles[second].strokes,
      )
  }

  claim every i, bundle in old @bundles { i == first or i == second or is_among(bundle, @bundles) }

  both = merged(@bundles[first], @bundles[second])
  @bundles[first] = both
  _ = @bundles.remove(second)
}

// Moves some of a bundle's strokes to a new bundle. Returns false if either would be empty.
pub fn Sketch.split(edit self, at: Int, leaving: [Int]) -> Bool {
  require 0 <= at < @bundles.size
  claim identical(@strokes, old @strokes)
  claim if result { @bundles.size == old @bundles.size + 1 } else { identical(self, old self) }
  claim every i, bundle in old @bundles { i == at or identical(@bundles[i], bundle) }

  (kept, left) = @bundles[at].divided(leaving) else return false
  @bundles[at] = kept
  @bundles.push(left)
  true
}

// Takes the ink off a bundle, or puts it back. Its strokes stay, as ghosts.
pub fn Sketch.set_lifted(edit self, at: Int, is_lifted: Bool) {
  require 0 <= at < @bundles.size
  claim identical(@strokes, old @strokes)
    and identical(@bundles[at].strokes, old @bundles[at].strokes)
  claim (@bundles[at].status == :lifted) == is_lifted
  claim every i, bundle in old @bundles { i == at or identical(@bundles[i], bundle) }

  @bundles[at] = @bundles[at].with_status(if is_lifted { :lifted } else { :pinned })
}

// The bundles that have ink.
pub fn Sketch.inked(self) -> List<Bundle> { @bundles.filter(bundle => bundle.status != :lifted) }

// Gathers the strokes again, as if the pad had always been this eager. What the artist has split,
// merged or lifted is left alone.
pub fn Sketch.regather(edit self, eagerness: Eagerness) {
  claim identical(@strokes, old @strokes) and @eagerness == eagerness
  claim every bundle in old @bundles { bundle.status == :gathered or is_among(bundle, @bundles) }

  var loose = Strokes()
  for bundle in @bundles {
    if bundle.status == :gathered { loose.extend(bundle.strokes) }
  }

  loose.sort_by(stroke => stroke.id)
  @bundles = @bundles.filter(bundle => bundle.status != :gathered) + settle_all(loose, eagerness)
  @eagerness = eagerness
}

fn settle_all(strokes: [Frozen<Stroke>], eagerness: Eagerness) -> List<Bundle> {
  claim every stroke: Frozen<Stroke> { times_held(result, stroke) == strokes.count_of(stroke) }

  var bundles = List<Bundle>()
  for stroke in strokes { settle(edit bundles, stroke, eagerness) }
  bundles
}

// The stroke starts a bundle of its own, which takes in those that it runs with, closest first.
fn settle(edit bundles: List<Bundle>, stroke: Frozen<Stroke>, eagerness: Eagerness) {
  claim every other: Frozen<Stroke> {
    times_held(bundles, other) == times_held(old bundles, other) + [stroke].count_of(other)
  }

  claim changes_only_what_it_joins(stroke, old bundles, bundles, eagerness)

  newcomer = Bundle(stroke)
  var suitors = bundles.filter(bundle => attraction(newcomer, bundle, eagerness) is not none)
  bundles.retain(bundle => attraction(newcomer, bundle, eagerness) is none)
  suitors.sort_by(bundle => closeness_rank(newcomer, bundle, eagerness))

  var grown = copy newcomer
  for i, suitor in suitors {
    invariant every other: Frozen<Stroke> {
      times_held(bundles, other) + grown.strokes.count_of(other) + times_held(suitors[i..], other)
        == times_held(old bundles, other) + [stroke].count_of(other)
    }

    invariant holds(grown, stroke)
    invariant every bundle in old bundles {
      attraction(newcomer, bundle, eagerness) is not none or is_among(bundle, bundles)
    }

    invariant every done in suitors[..i] { is_among(done, bundles) or is_inside(done, grown) }

    if gathered(grown, suitor, eagerness) is some(both) {
      grown = both
    } else {
      bundles.push(suitor)
    }
  }

  bundles.push(grown)
}
