// Whether the cards can be drawn for an envelope, and which size to give if they can't.
import ./card { Card }
import ./deck
import ./envelope { Envelope }
import ./request { Refusal, Request }
import ./waltz { Beat }

// Refuses an envelope that would spoil one of the cards that were asked for. The size that it
// offers instead suits all six.
pub fn check(wanted: Request, cards: [Card]) {
  size = wanted.envelope else return
  reason = find_objection(size, cards) else return
  fail Refusal { message: "{reason}, so {advise(size, deck.make(wanted, Beat.all))}" }
}

// Why these cards can't be drawn for an envelope, or none if they can.
fn find_objection(size: Envelope, cards: [Card]) -> Text? {
  for one in cards {
    misprint = one.find_misprint_at(size.scale()) else continue
    return "this envelope needs the cards at {size.percent()}%, but then on card {one.beat.number()} {misprint.message}"
  }

  none
}

// What to give in place of an envelope that's refused.
fn advise(refused: Envelope, all_six: [Card]) -> Text {
  percent = envelope.find_substitute(
    refused.percent(),
    tried => find_objection(envelope.smallest_for(tried), all_six) is none,
  ) else panic("test/every_size.sh shows that 100% suits every card")
  size = envelope.smallest_for(percent).describe()
  if percent < refused.percent() {
    "give --envelope {size} instead, for cards at {percent}% that still go in"
  } else {
    "you need a larger envelope, such as {size} for cards at {percent}%"
  }
}
