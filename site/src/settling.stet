// How a stroke finds its bundle, and what may change when it does.
import ./bundle { Bundle }
import ./gathering { Eagerness, attraction, closeness_rank, gathered, is_inked_throughout }
import ./stroke { Stroke }

// The stroke starts a bundle of its own, which takes in those that it runs with, closest first.
pub fn settle(edit bundles: List<Bundle>, stroke: Frozen<Stroke>, eagerness: Eagerness) {
  claim every other: Frozen<Stroke> {
    times_held(bundles, other) == times_held(old bundles, other) + [stroke].count_of(other)
  }

  claim changes_only_what_it_joins(stroke, old bundles, bundles, eagerness)
  claim pinned_count(bundles) == pinned_count(old bundles)
  claim bundles.last() is some(home) and (home.status == :gathered or is_inked_throughout(home))
  claim if (old bundles).all(bundle => bundle.status == :gathered) {
    bundles.all(bundle => bundle.status == :gathered)
  }

  newcomer = Bundle(stroke)
  var suitors = bundles.filter(bundle => attraction(newcomer, bundle, eagerness) is not none)
  bundles.retain(bundle => attraction(newcomer, bundle, eagerness) is none)
  prove every other: Frozen<Stroke> {
    times_held(bundles, other) + times_held(suitors, other) == times_held(old bundles, other)
  }

  suitors.sort_by(bundle => closeness_rank(newcomer, bundle, eagerness))

  var grown = copy newcomer
  for i, suitor in suitors {
    invariant every other: Frozen<Stroke> {
      times_held(bundles, other) + grown.strokes.count_of(other) + times_held(suitors[i..], other)
        == times_held(old bundles, other) + [stroke].count_of(other)
    }

    invariant pinned_count(bundles) + pinned_count([grown]) + pinned_count(suitors[i..])
      == pinned_count(old bundles)
    invariant holds(grown, stroke)
    invariant if (old bundles).all(bundle => bundle.status == :gathered) {
      grown.status == :gathered and bundles.all(bundle => bundle.status == :gathered)
    }

    invariant every bundle in old bundles {
      attraction(newcomer, bundle, eagerness) is not none or is_among(bundle, bundles)
    }

    invariant every done in suitors[..i] { is_among(done, bundles) or is_inside(done, grown) }

    if gathered(grown, suitor, eagerness) is some(both) {
      prove every other: Frozen<Stroke> {
        both.strokes.count_of(other)
          == grown.strokes.count_of(other) + suitor.strokes.count_of(other)
      }

      grown = both
    } else {
      bundles.push(suitor)
    }
  }

  bundles.push(grown.drawn_over(stroke))
}

pub fn settle_all(strokes: [Frozen<Stroke>], eagerness: Eagerness) -> List<Bundle> {
  claim every stroke: Frozen<Stroke> { times_held(result, stroke) == strokes.count_of(stroke) }
  claim every bundle in result { bundle.status == :gathered }

  var bundles = List<Bundle>()
  for stroke in strokes { settle(edit bundles, stroke, eagerness) }
  bundles
}

// The rest are the terms that claims are written in.

// Each bundle is just as it was, ink and all, unless the stroke runs with it and has joined it.
pub spec fn changes_only_what_it_joins(
  stroke: Frozen<Stroke>,
  before: [Bundle],
  after: [Bundle],
  eagerness: Eagerness,
) -> Bool {
  home = after.last() else return false
  holds(home, stroke) and every bundle in before {
    is_among(bundle, after)
      or (attraction(Bundle(stroke), bundle, eagerness) is not none and is_inside(bundle, home))
  }
}

pub spec fn holds(bundle: Bundle, stroke: Frozen<Stroke>) -> Bool {
  bundle.strokes.count_of(stroke) > 0
}

spec fn is_inside(part: Bundle, whole: Bundle) -> Bool {
  every stroke: Frozen<Stroke> { not holds(part, stroke) or holds(whole, stroke) }
}

pub spec fn is_among(bundle: Bundle, bundles: [Bundle]) -> Bool { bundles.count_of(bundle) > 0 }

pub spec fn times_held(bundles: [Bundle], stroke: Frozen<Stroke>) -> Int {
  bundles.sum(bundle => bundle.strokes.count_of(stroke))
}

pub spec fn pinned_count(bundles: [Bundle]) -> Int {
  bundles.count(bundle => bundle.status == :pinned)
}
