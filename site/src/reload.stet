// What keeping a sketch as a sheet, and opening it again, does to its bundles.
import ./bundle { Bundle, has_no_clash, no_clash_within }
import ./settling { holds, is_among, times_held }
import ./sheet { Sheet }
import ./sketch { Sketch, are_filed_together, bundles_are_apart, has_all_its_own, has_only_its_own }
import ./stroke { Stroke }

// What the artist decided is the same after a reload. A bundle is lifted or shaped by hand if it
// was before, and has no stroke that was in another. If the strokes read back exactly, a bundle
// that the artist decided on has all of its own.
pub proof fn decisions_outlast_a_reload(sketch: Sketch, changed: Moment, at: Int, after: Bundle) {
  sheet = Sheet.of(sketch, changed)
  back = sheet.sketch()

  require 0 <= at < sketch.bundles.size and is_among(after, back.bundles)

  before = sketch.bundles[at]

  require has_id(before, after.strokes[0].id)

  claim after.status == before.status
  claim every stroke in after.strokes { has_id(before, stroke.id) }
  claim if before.status != :gathered and identical(back.strokes, sketch.strokes) {
    every stroke in before.strokes { holds(after, stroke) }
  }

  filed = sheet.filed()
  first = after.strokes[0].id
  proof count_of_identical(back.bundles, after)
  proof bundles_are_apart(sketch)
  prove has_only_its_own(after, filed)
  prove filed[first].bundle == at
  prove every stroke in sketch.strokes {
    filed[stroke.id].bundle != at or holds(before, stroke)
  } by {
    proof is_held_somewhere(sketch.bundles, stroke)
  }

  prove every stroke in after.strokes { has_id(before, stroke.id) } by {
    prove holds(before, sketch.strokes[stroke.id])
    proof count_of_identical(before.strokes, sketch.strokes[stroke.id])
  }

  own = sketch.strokes.filter(stroke => are_filed_together(filed, stroke.id, first))
  prove every stroke in own { holds(before, stroke) }
  proof no_clash_within(own, before.strokes)
  prove has_no_clash(own)
  prove every stroke in before.strokes { own.count_of(stroke) > 0 } by {
    prove are_filed_together(filed, stroke.id, first)
    prove sketch.strokes.count_of(stroke) > 0
  }

  if before.status != :gathered and identical(back.strokes, sketch.strokes) {
    prove has_all_its_own(after, sketch.strokes, filed)
    prove every stroke in own { holds(after, stroke) }
    prove every stroke in before.strokes { holds(after, stroke) } by {
      count_of_identical(own, stroke)
    }
  }
}

spec fn has_id(bundle: Bundle, id: Int) -> Bool {
  any stroke in bundle.strokes { stroke.id == id }
}

proof fn is_held_somewhere(bundles: [Bundle], stroke: Frozen<Stroke>) {
  require times_held(bundles, stroke) > 0
  claim any bundle in bundles {
    any other in bundle.strokes { identical(other, stroke) }
  }

  last = bundles[bundles.size - 1]
  if not holds(last, stroke) { is_held_somewhere(bundles[..bundles.size - 1], stroke) }
}
