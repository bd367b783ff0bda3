// Prints every card that there is at the smallest percentage that the program allows it, and at the
// largest, and has the maker cut it out. It takes about 15 minutes. Run it with
// `stet run slow/every_scale.stet` after changing how anything is posed, cut or inspected.
import ./survey { Case }
import ../src/reel
import ../test/maker
import ../test/reader

// These are for envelopes of 80x80 and 400x400.
const least_percent = 51
const most_percent = 264

fn find_fault(case: Case) -> Text? {
  one = case.card()
  scales = List.filled_by(most_percent - least_percent + 1, i => F64(least_percent + i) / 100.0)
  for order in [scales, scales.reversed()] {
    scale = order.first_where(tried => one.find_misprint_at(tried) is none)
      else panic("a card passes at its usual size")
    _ = maker.cut(reader.read_card(reel.strip([copy one], scale))) catch fault {
      return "{case.describe()} at {scale}: {fault.what}"
    }
  }

  none
}

fn main() -> u8 { survey.run(find_fault) }
