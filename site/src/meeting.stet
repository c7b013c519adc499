// How two curves meet: they run together, they cross, they fork, or they have nothing to do with
// each other. None of this depends on the eagerness, which only decides how loose a run may be.
import ./course { longest_skip }
import ./curve { Curve }

// A run's looseness is how far apart the curves are, where 1 is what a hand usually misses by.
// A slight fork is one that two shaky tries could make by straying to either side of one line.
pub type Meeting = apart | run(looseness: F64) | crossing | slight_fork | fork

// The cosine of 25 degrees. Curves that meet more steeply aren't going the same way.
pub const same_way = 0.906

// These are in wobbles: the widest gap in a run, the widest at which curves touch, and the growth
// in the gap that makes a fork, at a shallow angle and at a steep one.
const widest_run = 2.0
const widest_touch = 0.6
const shallow_parting = 1.6
const steep_parting = 1.0

// A fork that opens this many times as far as it has to is past doubt.
const plain_fork = 1.7

pub fn meeting(a: Curve, b: Curve) -> Meeting {
  if a.length() <= b.length() { measure(a, b) } else { measure(b, a) }
}

fn measure(short: Curve, long: Curve) -> Meeting {
  if short.is_dot() or long.is_dot() { return :apart }
  wobble = min(short.wobble(), long.wobble())
  if not short.bounds.is_within(widest_run * wobble, long.bounds) { return :apart }
  samples = sample(short, long, wobble)
  runs = runs_among(samples)
  if runs.any(run => parting(run) > plain_fork) { return :fork }

  // Tries at a loop cross too, but they also run close together somewhere.
  keeps_close = samples.any(each => each.is_shared() and each.gap <= widest_touch)
  if not keeps_close and runs.any(splays) and crosses(short, long, wobble) { return :crossing }
  if runs.any(run => parting(run) > 1.0) { return :slight_fork }

  enough = min(wobble, short.length() / 2.0) / short.step
  if shared(samples) < enough {
    return if crosses(short, long, wobble) { :crossing } else { :apart }
  }

  // The closest run is the one that was meant. Another may be with the far side of a narrow shape.
  closest = runs.filter(run => shared(run) >= enough).map(run => looseness(run)).min()
  :run(closest else looseness(runs.flat_map(run => run)))
}

fn shared(samples: [Sample]) -> F64 { F64(samples.count(each => each.is_shared())) }

// No single line can stand for two curves that cross or fork.
pub fn Meeting.is_clash(self) -> Bool { self is :crossing | :fork }

// What one point of a curve sees of the other curve: how far away it is, and how much of it lies
// before and after that spot. All three are in wobbles.
type Sample { gap: F64, before: F64, after: F64, agreement: F64 }

fn sample(curve: Curve, other: Curve, wobble: F64) -> List<Sample> {
  var samples = List<Sample>()
  for i, foot in other.feet_of(curve) {
    rest = F64(other.steps()) - foot.position
    samples.push(Sample {
      gap: foot.distance / wobble,
      before: (if other.is_closed { other.length() } else { foot.position * other.step }) / wobble,
      after: (if other.is_closed { other.length() } else { rest * other.step }) / wobble,
      agreement: foot.heading.dot(curve.headings[i]),
    })
  }

  samples
}

fn Sample.is_aligned(self) -> Bool { @agreement.abs() > same_way }

fn Sample.is_shared(self) -> Bool {
  @is_aligned() and @before > 0.0 and @after > 0.0 and @gap <= widest_run
}

// Each stretch where the curves keep company, followed both ways for as long as both go on.
fn runs_among(samples: [Sample]) -> List<List<Sample>> {
  onward = followed(samples)
  back = followed(samples.reversed(), is_backward: true).reversed()
  var runs = List<List<Sample>>(), start = 0
  for end in 0..=samples.size {
    if end < samples.size and (onward[end] or back[end]) { continue }
    if start < end { runs.push(samples[start..end]) }
    start = end + 1
  }

  runs
}

// Whether each sample is shared, or follows on from a shared one with the other curve still ahead.
// Once that has run out, going on alone only makes the line longer, and isn't a fork. Nor is
// coming nearer to a different stretch of the other curve.
fn followed(samples: [Sample], is_backward: Bool = false) -> List<Bool> {
  var marks = List<Bool>(), is_following = false, is_toward_end = false
  for i, each in samples {
    has_jumped = (each.before - samples[max(i - 1, 0)].before).abs() > longest_skip
    if each.is_shared() {
      (is_following, is_toward_end) = (true, (each.agreement > 0.0) != is_backward)
    } else if has_jumped or each.gap >= (if is_toward_end { each.after } else { each.before }) {
      is_following = false
    }

    marks.push(is_following)
  }

  marks
}

// How far curves that touch go on to part, where 1 is just enough to be a fork.
fn parting(run: [Sample]) -> F64 {
  narrowest = run.filter(each => each.is_shared()).map(each => each.gap).min() else return 0.0
  if narrowest > widest_touch { 0.0 } else { opening(run, narrowest) }
}

// The arms of a crossing may bend until they're side by side, which doesn't make it a run. This is
// whether the curves touch at any angle, and go on to part past doubt.
fn splays(run: [Sample]) -> Bool {
  narrowest = run.map(each => each.gap).min() else return false
  narrowest <= widest_touch and opening(run, narrowest) > plain_fork
}

fn opening(run: [Sample], narrowest: F64) -> F64 {
  var widest = 0.0
  for each in run {
    enough = if each.is_aligned() { shallow_parting } else { steep_parting }
    widest = max(widest, (each.gap - narrowest) / enough)
  }

  widest
}

// Halfway between the usual gap and the widest.
fn looseness(run: [Sample]) -> F64 {
  gaps = run.map(each => each.gap)
  (gaps.sum() / F64(gaps.size) + (gaps.max() else panic("A run has a shared point."))) / 2.0
}

// Both curves have to carry on past the crossing, so the hook at the end of a stroke isn't one.
fn crosses(short: Curve, long: Curve, wobble: F64) -> Bool {
  for i, point in short.points {
    if short.room_at(F64(i)) < wobble { continue }
    foot = long.foot(point)
    is_steep = foot.heading.dot(short.headings[i]).abs() <= same_way
    if is_steep and foot.distance <= short.step and foot.room >= wobble { return true }
  }

  false
}
