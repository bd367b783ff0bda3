// Measures the paper between the cuts. The grid's cells are too coarse to say how far a card can
// shrink, so this goes by the traced lines.
import ./shapes { Point }

// Two places that are no further apart than this along the cuts, in millimeters, are on one corner
// or point, which may taper to nothing. Any others have a strip of paper between them.
const round_a_point = 12.0

// A straight cut, with the positions of its ends in a list of corners.
data Stroke { from: Int, to: Int, length: F64 }

// The width of the narrowest strip, or infinity if there's none.
pub fn narrowest(cuts: [List<Point>]) -> F64 {
  (corners, strokes) = join_up(cuts)
  var least = F64.infinity()
  for i, corner in corners {
    walks = walks_from(i, corners.size, strokes)
    for stroke in strokes {
      across = shapes.nearest_on_segment(corner, corners[stroke.from], corners[stroke.to])
      is_one_point = [stroke.from, stroke.to].any(
        end => walks[end] + (across - corners[end]).length() <= round_a_point
      )
      if not is_one_point { least = min(least, (across - corner).length()) }
    }
  }

  least
}

// Cuts that lead into each other share a corner, since tracing doesn't move their ends.
fn join_up(cuts: [List<Point>]) -> (List<Point>, List<Stroke>) {
  var corners = List<Point>(), strokes = List<Stroke>()
  for cut in cuts {
    for point in cut { _ = corners.push_unique(point) }
    ends = cut.map(point => corners.find(point) else panic("it has just been added"))
    for i in 1..cut.size {
      strokes.push(Stroke {
        from: ends[i - 1],
        to: ends[i],
        length: (cut[i] - cut[i - 1]).length(),
      })
    }
  }

  (corners, strokes)
}

// How far each corner is from one of them along the cuts, or infinity if it's beyond
// `round_a_point`.
fn walks_from(start: Int, count: Size, strokes: [Stroke]) -> List<F64> {
  var walks = List.filled(count, F64.infinity()), is_settled = false
  walks[start] = 0.0
  while not is_settled {
    is_settled = true
    for stroke in strokes {
      for (near, far) in [(stroke.from, stroke.to), (stroke.to, stroke.from)] {
        walk = walks[near] + stroke.length
        if walk <= round_a_point and walk < walks[far] {
          walks[far] = walk
          is_settled = false
        }
      }
    }
  }

  walks
}
