// What spoils a card once it's lines and letters on paper. The limits are in real millimeters, so a
// card that passes at its usual size may not at another. A `scale` is how many times that size it
// is.
import ./ink
import ./lines
import ./pattern { Fold, Pattern }
import ./pencil
import ./shapes { Point, at }
import ./stage { to_mm }
import ./strips

pub table Misprint | message: Str {
  too_thin         | "some paper would be too thin to cut by hand"
  beside_fold      | "a cut would run alongside a fold"
  faint_lines      | "the lines to cut would be too faint"
  small_labels     | "the door frame's labels would be too small to read"
}

const thinnest_strip = 2.5
const thinnest_line = 0.3
const smallest_label = 2.5

// A cut may be less than `fold_clearance` straight above or below a fold for only this far at a
// stretch, which is enough to cross it or end it.
const longest_beside_fold = 3.0
const fold_clearance = 1.0

pub fn find(traced: Pattern, has_labels: Bool, scale: F64) -> Misprint? {
  // A card may only just pass, so this looks at the cuts as they'll be in the file.
  cuts = traced.cuts.map(cut => cut.map(point => at(ink.rounded(point.x), ink.rounded(point.y))))
  if strips.narrowest(cuts) * scale < thinnest_strip { return :too_thin }
  if has_cut_beside_fold(traced.folds, cuts, scale) { return :beside_fold }
  if lines.cut_width * scale < thinnest_line { return :faint_lines }
  if has_labels and pencil.label_size * scale < smallest_label { return :small_labels }
  none
}

// Shrinking brings cuts nearer to folds, and enlarging lengthens a cut that's beside one.
pub fn has_cut_beside_fold(folds: [Fold], cuts: [List<Point>], scale: F64 = 1.0) -> Bool {
  folds.any(fold => is_any_alongside(cuts, fold, scale))
}

fn is_any_alongside(cuts: [List<Point>], fold: Fold, scale: F64) -> Bool {
  var stretches = List<(F64, F64)>()
  for cut in cuts {
    for i in 1..cut.size {
      (left, right) =
        part_near(to_mm(fold.level), fold_clearance / scale, cut[i - 1], cut[i]) else continue
      stretch = (max(left, to_mm(fold.span.left)), min(right, to_mm(fold.span.right)))
      if stretch.0 < stretch.1 { stretches.push(stretch) }
    }
  }

  // Stretches that meet are one, whichever cuts they're from and whichever side those are on.
  var start = -F64.infinity(), end = -F64.infinity()
  for (left, right) in stretches.sorted_by(stretch => stretch.0) {
    if left > end { start = left }
    end = max(end, right)
    if (end - start) * scale > longest_beside_fold { return true }
  }

  false
}

// The left and right ends of the part of a straight cut that's within the clearance of a level.
fn part_near(level: F64, clearance: F64, from: Point, to: Point) -> (F64, F64)? {
  (low, high) = (level - clearance, level + clearance)
  if max(from.y, to.y) <= low or min(from.y, to.y) >= high { return none }
  [a, b] = [from, to].map(end => {
    beyond = end.y - end.y.clamp(low, high)
    if beyond == 0.0 { end.x } else { end.x - beyond * (to.x - from.x) / (to.y - from.y) }
  }) else panic("a cut has two ends")

  (min(a, b), max(a, b))
}
