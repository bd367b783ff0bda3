// Shows the cards as they'll look when they're open, by carrying each face of the printed sheet to
// where folding takes it.
import markup
import ./card { Card }
import ./film
import ./folding { Face, Frame }
import ./ink { number }
import ./shapes { Outline, Point, at, box }
import ./stage { to_mm }

// Where a millimeter to the right, upward and out from the wall goes in the picture. We look from
// above and from the right.
const rightward = at(0.92, -0.15)
const upward = at(0.0, 0.92)
const outward = at(-0.39, -0.36)

const back_to_front: [Face; 9] = [
  :wall,
  :floor,
  :hat_strap,
  :father,
  :shoes,
  :lower_hand,
  :upper_hand,
  :toe_caps,
  :daughter,
]

// The room for each card, and where the left end of its gutter goes in that.
const room = at(200.0, 205.0)
const gutter = at(56.0, 127.0)

pub fn gallery(cards: [Card]) -> Text {
  columns = min(cards.size, 3)
  (width, height) = (F64(columns) * room.x, F64(cards.size.ceil_div(columns)) * room.y)
  var parts: List<Html> = ["<rect width='100%' height='100%' fill='#333'/>\n"]
  for i, one in cards {
    corner = gutter + at(F64(i % columns) * room.x, F64(i / columns) * room.y)
    parts.push(
      "<g transform='translate({number(corner.x)} {number(corner.y)})'>{opened(one)}</g>\n"
    )
  }

  ink.document("Standing on Papa's Shoes, opened", width, height, Html.join(parts))
}

fn opened(one: Card) -> Html {
  id = one.beat.number()
  var parts: List<Html> = [
    """
      <defs><g id="card{id}">{one.artwork()}</g>
      {clip("card{id}-above", [box(0.0, 0.0, film.width, film.half_height)])}
      {clip("card{id}-below", [box(0.0, -film.half_height, film.width, 0.0)])}</defs>
      """,
  ]
  for face in back_to_front { parts.push(draw_face(one, face)) }
  Html.join(parts)
}

fn draw_face(one: Card, face: Face) -> Html {
  (id, outlines) = (one.beat.number(), paper_of(one, face))
  edges = outlines.map(outline => ink.closed_path(outline)).join("")

  // Flat faces are a little in shadow, so that the folds show.
  shade = if one.pose.frame.plane(face) is :flat(_) { ".12" } else { "0" }

  // The outlines of the wall and the floor also run through their hole, so they get no rim.
  rim: Literal = if face is :wall | :floor { "none" } else { "#222" }
  paper: Html = """
    {clip("card{id}-face{Int(face)}", outlines)}
    <use href="#card{id}" clip-path="url(#card{id}-face{Int(face)})"/>
    <path d="{edges}" fill="#000" fill-opacity="{shade}" fill-rule="evenodd" stroke="{rim}" stroke-width=".25"/>
    """
  half: Html = match face {
    :wall => "<g clip-path='url(#card{id}-above)'>{paper}</g>"
    :floor => "<g clip-path='url(#card{id}-below)'>{paper}</g>"
    else => paper
  }

  "<g class='{face.name}' transform='{transform(one.pose.frame, face)}'>{half}</g>\n"
}

// A point is on the face if it's inside an odd number of these. The wall and the floor are what's
// left of the card, and have yet to be parted at the gutter.
fn paper_of(one: Card, face: Face) -> List<Outline> {
  borders = one.pattern.borders
  if face is :wall | :floor {
    [film.edge()] + film.sprockets().map(film.hole) + borders.map(border => copy border.outline)
  } else {
    borders.filter(border => border.face == face).map(border => copy border.outline)
  }
}

fn clip(id: Str, outlines: [Outline]) -> Html {
  edges = outlines.map(outline => ink.closed_path(outline)).join("")
  "<clipPath id='{id}'><path d='{edges}' clip-rule='evenodd'/></clipPath>"
}

// Where the left end of a level of the sheet is seen, if it's on this face.
fn project(frame: Frame, face: Face, level: folding.Level) -> Point {
  spot = frame.spot(face, level)
  upward * to_mm(spot.height) + outward * to_mm(spot.depth)
}

// The same, as a matrix for SVG, whose y runs downward both before and after.
fn transform(frame: Frame, face: Face) -> Text {
  origin = project(frame, face, 0)
  down = project(frame, face, -folding.cells_per_mm) - origin
  columns = [rightward, down, origin].map(column => "{number(column.x)} {number(-column.y)}")
  "matrix({columns.join(" ")})"
}
