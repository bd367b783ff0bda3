// Goes through every card that there is, for the scripts in this folder.
import cores
import ../src/birthdays { Birthday }
import ../src/card { Card }
import ../src/height { Couple }
import ../src/titles { Title }
import ../src/waltz { Beat }
import ../test/heights

// With the taller dancer at 180 cm, each centimeter of the other's height is one size on paper.
pub type Centimeters = Int where 60 <= it <= 180

pub data Case { parent: Centimeters, child: Centimeters, beat: Beat }

pub fn Case.card(self, take history: List<Birthday> = []) -> Card {
  couple = Couple { parent: heights.metric(10 * @parent), child: heights.metric(10 * @child) }
  card.new(couple, @beat, Title { lines: ["Waltz"], size: 15.0 }, history)
}

// As it would be typed.
pub fn Case.describe(self) -> Text { "{@parent} {@child} --card {@beat.number()}" }

fn every_case() -> List<Case> {
  var cases = List<Case>()
  for beat in Beat.all {
    for child in 60..=180 { cases.push(Case { parent: 180, child, beat }) }
    for parent in 60..180 { cases.push(Case { parent, child: 180, beat }) }
  }

  cases
}

// Prints each fault that's found, and returns the exit code.
pub fn run(find_fault: pure fn(Case) -> Text?) -> u8 {
  cases = every_case()
  faults = cores.map(cases, case => find_fault(case)).filter_map(fault => fault)
  for fault in faults { Console.print(fault) }
  Console.print("{faults.size} of {cases.size} cards are faulty")
  if faults.is_empty() { 0 } else { 1 }
}
