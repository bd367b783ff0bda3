// The only black on a card: solid lines to cut, dash-dot lines for mountain folds and dotted lines
// for valley folds. Each has a white edge, so that it stands clear of the picture.
import markup
import ./folding { Crease }
import ./ink { Lettering, Tone, number }
import ./shapes { Point, at }

pub const cut_width = 0.4

pub fn cuts(paths: [List<Point>]) -> Html {
  drawn = paths.map(path => ink.open_path(path)).join("")
  width = number(cut_width).trim_prefix("0")
  """
    <path d="{drawn}" fill="none" stroke="#fff" stroke-width=".8"/>
    <path class="cut" d="{drawn}" fill="none" stroke="#000" stroke-width="{width}"/>

    """
}

pub fn fold(crease: Crease, left: F64, right: F64, y: F64) -> Html {
  broken_line(crease, left, right, y, crease.name, "#000")
}

fn broken_line(crease: Crease, left: F64, right: F64, y: F64, class: Str, color: Literal) -> Html {
  drawn = ink.open_path([at(left, y), at(right, y)])
  pattern =
    dashes(crease, right - left - 2.0 * inset).map(length => "{length.round_to(4)}").join(" ")
  """
    <path d="{drawn}" fill="none" stroke="#fff" stroke-width="1.1" stroke-linecap="butt"/>
    <path class="{class}" d="{drawn}" fill="none" stroke="{color}" stroke-width=".5" stroke-dasharray="{pattern}" stroke-dashoffset="{number(-inset)}"/>

    """
}

// A fold's marks stop this far short of its ends, so that they don't run into a cut.
const inset = 0.55

// The marks are spaced to fit the length, so that even a short fold shows its whole pattern. A dot
// is a dash of no length.
fn dashes(crease: Crease, length: F64) -> List<F64> {
  match crease {
    :valley => [0.0, length / max((length / 1.05).round(), 2.0)]
    :mountain => {
      gap = 0.8
      count = max((length / 4.0).round(), 2.0)
      [(length - (count - 1.0) * 2.0 * gap) / count, gap, 0.0, gap]
    }
  }
}

// Marks the scraps, which are cut out and thrown away. It's gray, since it isn't a line to cut.
pub fn crosses(centers: [Point], class: Str = "scrap") -> Html {
  drawn = centers
    .flat_map(center => [at(0.8, 0.8), at(0.8, -0.8)].map(arm => ink.open_path([
      center - arm,
      center + arm,
    ])))
    .join("")
  """
    <path class="{class}" d="{drawn}" fill="none" stroke="{Tone.slate.paint}" stroke-width=".3"/>

    """
}

// Says what the lines mean. Its samples are gray, so that nobody cuts or folds the key.
pub fn key(corner: Point) -> Html {
  (left, right) = (corner.x, corner.x + 8.0)
  rows = [1.0, 2.0, 3.0, 4.0].map(row => corner.y - 4.6 * row)
  var parts: List<Html> = [
    ink.write("The black lines", corner - at(0.0, 1.0), Lettering {
      size: 3.1,
      anchor: "start",
      style: "italic",
    }),
    ink.draw([:line([at(left + inset, rows[0]), at(right - inset, rows[0])], :slate, cut_width)]),
    broken_line(:mountain, left, right, rows[1], "key", Tone.slate.paint),
    broken_line(:valley, left, right, rows[2], "key", Tone.slate.paint),
    crosses([at(left + 4.0, rows[3])], "key"),
  ]
  for i, meaning in ["cut", "mountain fold", "valley fold", "scrap"] {
    parts.push(ink.write(meaning, at(right + 1.5, rows[i] - 0.9), Lettering {
      size: 3.1,
      anchor: "start",
    }))
  }

  Html.join(parts)
}
