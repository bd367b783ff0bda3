// An envelope, and how large to draw the cards that go in it.
import ./film
import ./folding { cells_per_mm }
import ./ink { number }

// In millimeters.
const shortest_side = 80
pub type Side = Int where shortest_side <= it <= 400

// The sides are in the order that they were typed.
pub data Envelope { first: Side, second: Side }

// Reads an envelope such as 229x162.
pub fn parse(text: Str) -> Envelope? {
  (first, second) = text.cut('x')
  Envelope { first: try read_side(first), second: try read_side(try second) }
}

fn read_side(digits: Str) -> Side? { Side.of(try digits.parse_digits(10)) }

// A shut card is at least this many millimeters smaller than its envelope each way.
const spare = 3

// From that of 80x80 to that of 400x400.
const least_percent = 51
const most_percent = 264
pub type Percent = Int where least_percent <= it <= most_percent

pub fn Envelope.percent(self) -> Percent {
  // A shut card goes in, and a larger one wouldn't, even if it were turned.
  claim goes_in(result, self)
  claim every larger: Int {
    if larger > result { not goes_in(larger, self) }
  }

  (long, short) = (max(@first, @second), min(@first, @second))
  min(
    100 * (long - spare) * cells_per_mm / folding.card_width,
    100 * (short - spare) * cells_per_mm / folding.half_card,
  )
}

// Whether a card that's 150 by 130 mm at 100% has 3 mm to spare each way, one way round or the
// other. The lengths are in hundredths of a millimeter.
spec fn goes_in(percent: Int, envelope: Envelope) -> Bool {
  (across, down) = (150 * percent + 300, 130 * percent + 300)
  (first, second) = (100 * envelope.first, 100 * envelope.second)
  (across <= first and down <= second) or (across <= second and down <= first)
}

// The smallest envelope that gives this percentage, long side first.
pub fn smallest_for(percent: Percent) -> Envelope {
  claim result.percent() == percent and result.first >= result.second
  claim every other: Envelope {
    if goes_in(percent, other) {
      max(other.first, other.second) >= result.first
        and min(other.first, other.second) >= result.second
    }
  }

  Envelope {
    first: side_for(folding.card_width, percent),
    second: side_for(folding.half_card, percent),
  }
}

fn side_for(cells: Int, percent: Percent) -> Side {
  max((cells * percent).ceil_div(100 * cells_per_mm) + spare, shortest_side)
}

// The percentage to try in place of one that's refused.
pub fn find_substitute(refused: Percent, suits: pure fn(Percent) -> Bool) -> Percent? {
  claim if result is some(found) { suits(found) and found != refused }

  // It's the largest that suits below the refused one, so the cards still go in if they can.
  claim every other: Percent {
    if other < refused and suits(other) { result is some(found) and other <= found < refused }
  }

  // Failing that, it's the smallest above.
  claim every other: Percent {
    if other > refused and suits(other) { result is some(found) and found <= other }
  }

  for percent in reverse least_percent..refused {
    if suits(percent) { return percent }
  }

  for percent in refused + 1..most_percent + 1 {
    if suits(percent) { return percent }
  }

  none
}

// As it would be typed.
pub fn Envelope.describe(self) -> Text { "{@first}x{@second}" }

// How long a millimeter of the design is in print.
pub fn Envelope.scale(self) -> F64 { F64(@percent()) / 100.0 }

pub fn Envelope.describe_cards(self) -> Text {
  (across, down) = (film.width * @scale(), film.half_height * @scale())
  "drawn at {@percent()}%, so a shut card is {number(across)} by {number(down)} mm"
}
