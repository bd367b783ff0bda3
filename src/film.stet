// The film stock that every card is a frame of.
import ./ballroom
import ./folding
import ./ink { Picture }
import ./shapes { Outline, Point, at, box }
import ./stage { to_mm }

pub const width = to_mm(folding.card_width)
pub const half_height = to_mm(folding.half_card)

pub fn edge() -> Outline { box(0.0, -half_height, width, half_height) }

// The holes keep their pitch from card to card, and the two rows line up when a card is shut.
pub fn sprockets() -> List<Point> {
  y = (half_height + ballroom.top) / 2.0
  List.filled_by(16, i => at((F64(i / 2) + 0.5) * width / 8.0, if i % 2 == 0 { y } else { -y }))
}

pub fn hole(center: Point) -> Outline {
  shapes.rounded_box(center.x - 3.5, center.y - 2.5, center.x + 3.5, center.y + 2.5, 1.0)
}

// The dark stock, with clear windows for the ballroom, the diagram and the key.
pub fn stock() -> Picture {
  window = box(ballroom.left, ballroom.bottom, ballroom.right, ballroom.top)
  var marks: Picture = [:wash(edge(), :slate), :wash(window, :white)]
  for (left, right) in [(ballroom.left, 112.0), (114.0, ballroom.right)] {
    marks.push(:wash(shapes.rounded_box(left, -ballroom.top, right, -89.0, 1.5), :white))
  }

  for center in sprockets() { marks.push(:wash(hole(center), :white)) }
  marks
}
