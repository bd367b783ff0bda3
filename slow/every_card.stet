// Prints every card that there is, and has the maker cut and fold it, and then reads it again with
// a door frame. It takes a few minutes. Run it with `stet run slow/every_card.stet` after changing
// how anything is posed, drawn or cut.
import ./survey { Case }
import ../src/birthdays { Birthday }
import ../src/reel
import ../test/door_reader
import ../test/heights
import ../test/maker
import ../test/reader

fn find_fault(case: Case) -> Text? {
  // Nineteen long labels, all down the door.
  history = List.filled_by(19, i => Birthday {
    age: 81 + i,
    height: heights.imperial(300 + (10 * case.child - 300) * i / 18),
  })

  {
    plain = reader.read_card(reel.strip([case.card()]))
    maker.make(plain).check_scale(case.parent, case.child)
    marked = reader.read_card(reel.strip([case.card(history)]))
    reader.check(door_reader.read(marked).size == 19, "a label is missing")
    reader.check(
      marked.cuts == plain.cuts and marked.creases == plain.creases,
      "birthdays change a cut or a fold",
    )
  } catch fault {
    return "{case.describe()}: {fault.what}"
  }

  none
}

fn main() -> u8 { survey.run(find_fault) }
