// Which lines a flick touches, and where.
import ./bundle { Bundle }
import ./curve { Curve, Foot }
import ./end { End }
import ./finish { reach_of }
import ./geometry { Bounds }

// In pixels, how near to a line counts as touching it.
pub const touch_reach = 9.0

// The ids of the bundles whose lines a flick touches, in the order that it reaches them.
pub fn touched(bundles: [Bundle], flick: Curve) -> List<Int> {
  near = touch_reach * flick.grain
  var found = List<(Int, Int)>()
  for bundle in bundles {
    if not bundle.line.bounds.is_within(near + reach_of(bundle.line), flick.bounds) { continue }
    tails =
      End.all.filter_map(end => Curve.through((try bundle.finish.at(end).tail).points, flick.grain))
    at = flick.points.find_where(point => {
      bundle.line.foot(point).distance <= near
        or tails.any(tail => tail.foot(point).distance <= near)
    }) else continue

    found.push((at, bundle.id()))
  }

  found.sorted().map(each => each.1)
}

// The spots of a line that a flick touches, or if it only touches a tail, the nearest.
pub fn touches(line: Curve, flick: Curve) -> List<Foot> {
  margin = touch_reach * flick.grain + reach_of(line)
  nearby = flick.points.filter(at => line.bounds.is_within(margin, Bounds { low: at, high: at }))
  feet = (if nearby.is_empty() { flick.points } else { nearby }).map(at => line.foot(at))
  least = feet.map(foot => foot.distance).min() else panic("A curve has points.")
  feet.filter(foot => foot.distance <= max(least, touch_reach * flick.grain))
}
