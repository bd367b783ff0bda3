// An envelope, and how large to draw the cards that go in it.
import ./film
import ./folding { cells_per_mm }
import ./ink { number }

// In millimeters.
pub type Side = Int where 80 <= it <= 400

// The sides are in the order that they were typed.
pub data Envelope { first: Side, second: Side }

// Reads an envelope such as 229x162.
pub fn parse(text: Str) -> Envelope? {
  (first, second) = text.cut('x')
  Envelope { first: try read_side(first), second: try read_side(try second) }
}

fn read_side(digits: Str) -> Side? { Side.of(try digits.parse_digits(10)) }

// A shut card is at least this many millimeters smaller than its envelope each way.
const spare = 3

pub fn Envelope.percent(self) -> Int {
  // A shut card goes in, and a larger one wouldn't, even if it were turned.
  claim goes_in(result, self)
  claim every larger: Int {
    if larger > result { not goes_in(larger, self) }
  }

  (long, short) = (max(@first, @second), min(@first, @second))
  min(
    100 * (long - spare) * cells_per_mm / folding.card_width,
    100 * (short - spare) * cells_per_mm / folding.half_card,
  )
}

// Whether a card that's 150 by 130 mm at 100% has 3 mm to spare each way, one way round or the
// other. The lengths are in hundredths of a millimeter.
spec fn goes_in(percent: Int, envelope: Envelope) -> Bool {
  (across, down) = (150 * percent + 300, 130 * percent + 300)
  (first, second) = (100 * envelope.first, 100 * envelope.second)
  (across <= first and down <= second) or (across <= second and down <= first)
}

// How long a millimeter of the design is in print.
pub fn Envelope.scale(self) -> F64 { F64(@percent()) / 100.0 }

pub fn Envelope.describe_cards(self) -> Text {
  (across, down) = (film.width * @scale(), film.half_height * @scale())
  "drawn at {@percent()}%, so a shut card is {number(across)} by {number(down)} mm"
}
