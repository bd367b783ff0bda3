// Her heights, penciled on the door frame. A level is in hundredths of a millimeter above the
// gutter.
import markup
import ./birthdays { Birthday }
import ./door
import ./folding
import ./height { Height }
import ./ink { Lettering, Picture }
import ./shapes { at }
import ./stage { Stature }

// The marks are on the post, and the labels on the door, with a fine line from each to its mark.
// All are gray, solid and thinner than a cut.
pub fn draw(stature: Stature, history: [Birthday]) -> Html {
  today = history.last() else return ""
  marks = history.map(birthday => mark_level(stature, birthday.height, today.height))
  var strokes = Picture(), labels = List<Html>()
  for i, level in label_levels(marks) {
    start = at(door.post_left + 0.3, F64(marks[i]) / 100.0)
    end = at(door.labels_right + 0.4, F64(level) / 100.0)
    strokes.extend([
      :line([start, at(door.post_right - 0.4, start.y)], :slate, 0.28),
      :line([start, end + at(0.7, 0.0), end], :slate, 0.13),
    ])
    labels.push(
      ink.write(
        "{history[i].age} · {history[i].height.describe()}",
        at(door.labels_right, end.y - 0.85),
        Lettering { size: label_size, anchor: "end" },
      )
    )
  }

  "<g class='pencil'>{ink.draw(strokes)}{labels}</g>"
}

pub const label_size = 2.6

const shoe_top = 100 * folding.shoe_height / folding.cells_per_mm

// Today's mark is level with her stature as she stands on his shoes, and the others are in
// proportion.
fn mark_level(stature: Stature, then: Height, today: Height) -> Int {
  // The shoes are 3 mm high, and a stature is in half millimeters.
  claim if then == today { result == 300 + 50 * stature }
  claim ((result - 300) * today.nanometers - 50 * stature * then.nanometers).abs()
    < today.nanometers

  shoe_top + 50 * stature * then.nanometers / today.nanometers
}

// The room for the labels' middles, and the least distance between two.
const lowest_label = 1200
const highest_label = 9400
const label_pitch = 300

// Each label goes midway between where crowding from below would push it, and crowding from above.
fn label_levels(marks: [Int]) -> List<Int> {
  require marks.size <= 19

  // Wherever the marks are, each has a label on the door, 3 mm or more above the one before.
  claim result.size == marks.size
  claim every level in result { 1200 <= level <= 9400 }
  claim every i in 1..result.size { result[i] - result[i - 1] >= 300 }

  var raised = copy marks, lowered = copy marks
  for i in 1..marks.size { raised[i] = max(raised[i], raised[i - 1] + label_pitch) }
  for i in reverse 1..marks.size {
    lowered[i - 1] = min(lowered[i - 1], lowered[i] - label_pitch)
  }

  // Each leaves room on the door for those below and above it.
  List.filled_by(
    marks.size,
    i => (raised[i] + lowered[i]).floor_div(2)
      .clamp(lowest_label + i * label_pitch, highest_label - (marks.size - 1 - i) * label_pitch),
  )
}
