// Prints every card that there is, and has the maker cut and fold it, and then reads it again with
// a door frame. It takes a few minutes. Run it with `stet run slow/every_card.stet` after changing
// how anything is posed, drawn or cut.
import cores
import ../src/birthdays { Birthday }
import ../src/card
import ../src/height { Couple }
import ../src/reel
import ../src/titles
import ../src/waltz { Beat }
import ../test/door_reader
import ../test/heights
import ../test/maker
import ../test/reader

// With the taller dancer at 180 cm, each centimeter of the other's height is one size on paper.
type Centimeters = Int where 60 <= it <= 180

fn find_fault(parent: Centimeters, child: Centimeters, beat: Beat) -> Text? {
  couple = Couple { parent: heights.metric(10 * parent), child: heights.metric(10 * child) }

  // Nineteen long labels, all down the door.
  history = List.filled_by(19, i => Birthday {
    age: 81 + i,
    height: heights.imperial(300 + (10 * child - 300) * i / 18),
  })

  title = titles.Title { lines: ["Waltz"], size: 15.0 }
  {
    plain = reader.read_card(reel.strip([card.new(couple, beat, title)]))
    maker.make(plain).check_scale(parent, child)
    marked = reader.read_card(reel.strip([card.new(couple, beat, title, history)]))
    reader.check(door_reader.read(marked).size == 19, "a label is missing")
    reader.check(
      marked.cuts == plain.cuts and marked.creases == plain.creases,
      "birthdays change a cut or a fold",
    )
  } catch fault {
    return "{parent} {child} --card {beat.number()}: {fault.what}"
  }

  none
}

fn main() -> u8 {
  var cards = List<(Centimeters, Centimeters, Beat)>()
  for beat in Beat.all {
    for shorter in 60..=180 { cards.push((180, shorter, beat)) }
    for shorter in 60..180 { cards.push((shorter, 180, beat)) }
  }

  faults = cores
    .map(cards, ((parent, child, beat)) => find_fault(parent, child, beat))
    .filter_map(fault => fault)
  for fault in faults { Console.print(fault) }
  Console.print("{faults.size} of {cards.size} cards are faulty")
  if faults.is_empty() { 0 } else { 1 }
}
