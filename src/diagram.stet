// A plan of the dance floor, which measures how far she has gone without taking a step.
import markup
import ./height { Couple }
import ./ink { Lettering, Mark, Picture }
import ./shapes { Point, at }
import ./waltz { Beat, Foot }

// On the plan, forward is to the right, and a pace is this many millimeters.
const pace = 5.0
const start = at(13.0, -94.5)

fn position(beat: Beat, foot: Foot) -> Point {
  place = waltz.place(beat, foot)
  start + at(F64(place.forward), -F64(place.aside)) * pace
}

fn her_position(beat: Beat) -> Point { position(beat, :left).mix(position(beat, :right), 0.5) }

// Her path from the start to the end of a beat.
fn path(through: Beat) -> List<Point> { [start] + Beat.all[..through.number()].map(her_position) }

pub fn draw(couple: Couple, beat: Beat, age_caption: Text? = none) -> Html {
  (parent, child) = (couple.parent.millimeters, couple.child.millimeters)
  unit = couple.parent.unit
  so_far = unit.describe(waltz.carried(parent, child, beat))
  in_all = unit.describe(waltz.carried(parent, child, :six))
  stride = unit.describe(4.0 * waltz.pace_in_mm(parent, child))
  small = Lettering { size: 3.1, anchor: "start" }
  var parts: List<Html> = [
    ink.draw(plan(beat)),
    ink.write(stride, start + at(2.0 * pace, -21.0), Lettering { size: 2.6 }),
    ink.write("{beat.number()} · {beat.call}", at(44.0, -94.0), Lettering {
      ..small,
      size: 3.6,
      style: "italic",
    }),
    ink.write("Carried {so_far}", at(44.0, -102.2), Lettering { ..small, size: 7.4 }),
    ink.write("of {in_all} round the box, without taking a step", at(44.0, -107.4), small),
    ink.write(
      "Papa {couple.parent.describe()} · his partner {couple.child.describe()}",
      at(44.0, if age_caption is none { -113.4 } else { -111.3 }),
      Lettering { ..small, style: "italic" },
    ),
  ]
  if age_caption is some(words) {
    parts.push(ink.write(words, at(44.0, -115.9), Lettering { ..small, size: 3.6 }))
  }

  Html.join(parts)
}

fn plan(beat: Beat) -> Picture {
  ruler = start - at(0.0, 20.2)
  var marks: Picture = [
    :wash(shapes.box(start.x, start.y - 3.0 * pace, start.x + 4.0 * pace, start.y), :mist),
    :line(path(:six), :pewter, 0.2),
  ]
  for (end, inner) in [(0.0, 3.0), (4.0 * pace, 4.0 * pace - 3.0)] {
    marks.push(:line([ruler + at(end, 0.7), ruler + at(end, -0.7)], :slate, 0.2))
    marks.push(:line([ruler + at(end, 0.0), ruler + at(inner, 0.0)], :slate, 0.2))
  }

  marks += footprint(position(beat, :left) + at(0.0, 1.7))
    + footprint(position(beat, :right) - at(0.0, 1.7))
  marks.push(:line(path(beat), :slate, 0.7))
  for stop in path(beat) { marks.push(:wash(shapes.circle(stop, 0.65), :slate)) }
  marks + [Mark.patch(shapes.circle(her_position(beat), 1.0), :white)]
}

// His shoe from above, with hers on its toe.
fn footprint(toe: Point) -> Picture {
  [
    :patch(shapes.limb(toe - at(5.0, 0.0), 1.0, toe + at(1.2, 0.0), 1.45), :silver),
    :patch(shapes.limb(toe - at(0.7, 0.0), 0.7, toe + at(1.2, 0.0), 0.5), :white),
  ]
}
