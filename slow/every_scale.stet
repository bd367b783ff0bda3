// Prints every card that there is at the smallest percentage that the program allows it, and at the
// largest, and has the maker cut it out. It takes about 15 minutes. Run it with
// `stet run slow/every_scale.stet` after changing how anything is posed, cut or inspected.
import cores
import ../src/card
import ../src/height { Couple }
import ../src/reel
import ../src/titles
import ../src/waltz { Beat }
import ../test/heights
import ../test/maker
import ../test/reader

// With the taller dancer at 180 cm, each centimeter of the other's height is one size on paper.
type Centimeters = Int where 60 <= it <= 180

// These are for envelopes of 80x80 and 400x400.
const least_percent = 51
const most_percent = 264

fn find_fault(parent: Centimeters, child: Centimeters, beat: Beat) -> Text? {
  couple = Couple { parent: heights.metric(10 * parent), child: heights.metric(10 * child) }

  one = card.new(couple, beat, titles.Title { lines: ["Waltz"], size: 15.0 })
  scales = List.filled_by(most_percent - least_percent + 1, i => F64(least_percent + i) / 100.0)
  for order in [scales, scales.reversed()] {
    scale = order.first_where(tried => one.find_misprint_at(tried) is none)
      else panic("a card passes at its usual size")
    _ = maker.cut(reader.read_card(reel.strip([copy one], scale))) catch fault {
      return "{parent} {child} --card {beat.number()} at {scale}: {fault.what}"
    }
  }

  none
}

fn main() -> u8 {
  var cards = List<(Centimeters, Centimeters, Beat)>()
  for beat in Beat.all {
    for shorter in 60..=180 { cards.push((180, shorter, beat)) }
    for shorter in 60..180 { cards.push((shorter, 180, beat)) }
  }

  faults = cores
    .map(cards, ((parent, child, beat)) => find_fault(parent, child, beat))
    .filter_map(fault => fault)
  for fault in faults { Console.print(fault) }
  Console.print("{faults.size} of {cards.size} cards are faulty")
  if faults.is_empty() { 0 } else { 1 }
}
