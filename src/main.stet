// papas-shoes PARENT CHILD [WORDS...]
import cli
import io
import system
import ./birthdays
import ./card { Card }
import ./envelope { Envelope }
import ./height { Couple }
import ./inspection
import ./pattern
import ./preview
import ./reel
import ./request { Options, Refusal, Request }
import ./stage
import ./waltz { Beat }

// No sheet is turned into lines to cut unless it has just passed inspection.
claim before pattern.trace(traced) {
  last inspection.find_flaw(inspected, _) returned none and identical(inspected, traced)
}

fn make_cards(wanted: Request, beats: [Beat]) -> List<Card> {
  (today, history) = (wanted.couple, wanted.history)
  beats.map(beat => {
    so_far = if wanted.is_growing {
      history[..birthdays.shown_on(beat, history.size) + 1]
    } else {
      history[..]
    }

    couple = Couple { ..today, child: so_far.last()?.height else today.child }
    card.new(couple, beat, wanted.titles[Int(beat)], so_far)
  })
}

// Why these cards can't be drawn for an envelope, or none if they can.
fn find_objection(size: Envelope, cards: [Card]) -> Text? {
  for one in cards {
    flaw = one.find_flaw_at(size.scale()) else continue
    return "this envelope needs the cards at {size.percent()}%, but then on card {one.beat.number()} {flaw.message}"
  }

  none
}

// What to give in place of an envelope that's refused.
fn advise(refused: Envelope, all_six: [Card]) -> Text {
  percent = envelope.find_substitute(
    refused.percent(),
    tried => find_objection(envelope.smallest_for(tried), all_six) is none,
  ) else panic("test/every_size.sh shows that 100% suits every card")
  size = envelope.smallest_for(percent).describe()
  if percent < refused.percent() {
    "give --envelope {size} instead, for cards at {percent}% that still go in"
  } else {
    "you need a larger envelope, such as {size} for cards at {percent}%"
  }
}

fn run(options: Options) {
  wanted = request.read(options, Env.args().map(argument => "{argument}"))
  cards = make_cards(wanted, wanted.beats)
  if wanted.envelope is some(size) and find_objection(size, cards) is some(reason) {
    fail Refusal { message: "{reason}, so {advise(size, make_cards(wanted, Beat.all))}" }
  }

  scale = wanted.envelope?.scale() else 1.0
  svg = if options.preview { preview.gallery(cards) } else { reel.strip(cards, scale) }
  io.save_or_print(options.out?.path(), add => add(svg))

  if wanted.envelope is some(size) { io.print_error("papas-shoes: {size.describe_cards()}") }
  if not cards.all(
    one => stage.is_to_scale(one.couple.parent.millimeters, one.couple.child.millimeters)
  ) {
    io.print_error(
      "papas-shoes: to be big enough to cut, the shorter dancer is drawn at a third of the taller"
    )
  }
}

fn report(exit_code: u8, message: Str) -> u8 {
  io.report(exit_code, "papas-shoes: {system.unquoted_line(message)}")
}

fn main() -> u8 {
  options = cli.read<Options>("papas-shoes") catch e { return cli.report(e) }
  run(options) catch failure {
    return match failure {
      Refusal(refusal) => report(2, refusal.message)
      io.Error(e) => report(1, "{e}")
    }
  }

  0
}
