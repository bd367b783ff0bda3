// These try made-up cuts beside a fold. reel.tests tries each misprint on a real card.
import ./folding { Hinge }
import ./pose
import ./stage { Sizes, Span }

const posed = pose.new(Sizes { father: 180, daughter: 105 }, :one)

// The cuts are in millimeters from the left end of a fold that's 20 mm long.
fn is_found(cuts: [List<Point>], hinge: Hinge = :gutter) -> Bool {
  level = posed.frame.level(hinge)
  folds = [
    Fold { hinge, level, span: Span { left: 0, right: 50 } },
    Fold { hinge, level, span: Span { left: 200, right: 300 } },
  ]
  has_cut_beside_fold(folds, cuts.map(cut => cut.map(point => point + at(40.0, to_mm(level)))))
}

test "a cut is found beside any fold, if it's under a millimeter away for over three" {
  (gap, length) = (each(-1.01, -0.99, 0.0, 0.5, 0.99, 1.01), each(3.0, 3.01, 15.0))
  found = is_found([[at(5.0, gap), at(5.0 + length, gap)]], each(Hinge.all))
  expect found == (gap.abs() < 1.0 and length > 3.0)
}

test "a cut may cross a fold, unless it's at too shallow a slant" {
  (run, rise) = (each(0.0, 5.9, -5.9, 6.1, -6.1), each(4.0, -4.0))
  found = is_found([[at(10.0, -rise / 2.0), at(10.0 + run, rise / 2.0)]])
  expect found == (run.abs() > 6.0)
}

test "a cut may go on from either end of a fold, in line with it" {
  overlap = each(0.0, 2.9, 3.1)
  cut: List<Point> =
    each([at(-10.0, 0.0), at(overlap, 0.0)], [at(20.0 - overlap, 0.0), at(30.0, 0.0)])
  expect is_found([cut]) == (overlap > 3.0)
}

test "one stretch can be made of two cuts, even on opposite sides, but not across a gap" {
  (start, side) = (each(6.5, 7.0, 7.1), each(0.5, -0.5))
  found = is_found([[at(9.0, side), at(start, side)], [at(5.0, 0.5), at(6.0, 0.9), at(7.0, 0.5)]])
  expect found == (start <= 7.0)
}
