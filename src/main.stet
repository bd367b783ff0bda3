// papas-shoes PARENT CHILD [WORDS...]
import cli
import io
import system
import ./arguments
import ./birthdays { Age, Birthday }
import ./card { Card }
import ./envelope { Envelope }
import ./height { Couple, Height }
import ./inspection
import ./mistyping { Slip }
import ./pattern
import ./preview
import ./reel
import ./stage
import ./titles
import ./waltz { Beat }

// No sheet is turned into lines to cut unless it has just passed inspection.
claim before pattern.trace(traced) {
  last inspection.find_flaw(inspected, _) returned none and identical(inspected, traced)
}

// Draws six pop-up cards of a child waltzing on her father's shoes, as an SVG to cut and fold.
data Options {
  parent: Text,         // the parent's height, such as 180, 1.8m or 5ft11
  child: Text,          // the child's height
  words: List<Text>,    // for the title cards; a / by itself starts a new card
  age: Age?,            // her age now, for a door frame with her height on it
  earlier: List<Text>,  // an earlier birthday, such as 4:98, up to 18 times
  growing: Bool,        // show her growing from card to card, through those birthdays
  card: CardNumber?,    // draw just this card, which at its usual size fits on A4 or Letter
  envelope: Text?,      // size the cards for this envelope, in millimeters, such as 229x162
  preview: Bool,        // show the cards standing open, instead of flat for cutting
  out: cli.File?,       // save to this file instead of printing
}

Options is cli.Cli {
  parent as "PARENT",
  child as "CHILD",
  words as "WORDS",
  age as "--age N",
  earlier as "--earlier AGE:HEIGHT",
  card as "--card N",
  envelope as "--envelope SIZE",
  out as "-o --out"
}

pub const options_with_values: List<Text> = [
  "--age", "--earlier", "--card", "--envelope", "-o", "--out",
]

type CardNumber = Int where 1 <= it <= 6

// Each case holds the message for the user.
type Failure = bad_request(Text) | not_written(Text)

fn refuse_any(slip: Slip?) {
  if slip is some(found) { fail Failure.bad_request(found.message()) }
}

fn read_height(whose: Str, typed: Str) -> Height {
  height.parse(typed) else fail Failure.bad_request(
    "the {whose}'s height should be from 30 cm to 3 m, as in 180, 1.8m or 5ft11, but is \"{typed}\""
  )
}

// The arguments arrive with any bytes that aren't UTF-8 escaped, so this goes back to the bytes.
fn read_words(words: [Text]) -> Text {
  system.raw_name_bytes(words.join(" ")).into_text()
    else fail Failure.bad_request("the words aren't in UTF-8, so they'd be printed as rubbish")
}

fn read_birthday(typed: Str) -> Birthday {
  birthdays.parse(typed) else fail Failure.bad_request(
    "an --earlier birthday should be an age from 0 to 99 and a height from 30 cm to 3 m, as in 4:98 or 4:3ft2, but is \"{typed}\""
  )
}

// Youngest first, ending with today's. Without --age there are none.
fn put_in_order(earlier: [Birthday], age: Age?, child: Height) -> List<Birthday> {
  today = Birthday { age: age else return [], height: child }
  birthdays.in_order(earlier, today) catch problem { fail Failure.bad_request(problem.message()) }
}

fn read_envelope(typed: Str) -> Envelope {
  envelope.parse(typed) else fail Failure.bad_request(
    "the envelope should be two whole numbers of millimeters from 80 to 400 with an x between them, as in 229x162, but is \"{typed}\""
  )
}

fn make_cards(
  beats: [Beat],
  today: Couple,
  captions: [titles.Title],
  history: [Birthday],
  is_growing: Bool,
) -> List<Card> {
  beats.map(beat => {
    so_far = if is_growing {
      history[..birthdays.shown_on(beat, history.size) + 1]
    } else {
      history[..]
    }

    couple = Couple { ..today, child: so_far.last()?.height else today.child }
    card.new(couple, beat, captions[Int(beat)], so_far)
  })
}

// Why these cards can't be drawn for an envelope, or none if they can.
fn find_objection(size: Envelope, cards: [Card]) -> Text? {
  for one in cards {
    flaw = one.find_flaw_at(size.scale()) else continue
    return "this envelope needs the cards at {size.percent()}%, but then on card {one.beat.number()} {flaw.message}"
  }

  none
}

// What to give in place of an envelope that's refused.
fn advise(refused: Envelope, all_six: [Card]) -> Text {
  percent = envelope.find_substitute(
    refused.percent(),
    tried => find_objection(envelope.smallest_for(tried), all_six) is none,
  ) else panic("test/every_size.sh shows that 100% suits every card")
  size = envelope.smallest_for(percent).describe()
  if percent < refused.percent() {
    "give --envelope {size} instead, for cards at {percent}% that still go in"
  } else {
    "you need a larger envelope, such as {size} for cards at {percent}%"
  }
}

fn run(options: Options) {
  typed = Env.args().map(argument => "{argument}")
  refuse_any(mistyping.find_lost_dash(options.words, typed))
  if arguments.uses_of("--age", typed).size > 1 { fail Failure.bad_request("--age is given twice") }

  // These come before the heights are read, since a stray part may have been taken for one.
  refuse_any(mistyping.find_stray_after_birthday(arguments.uses_of("--earlier", typed)))
  refuse_any(mistyping.find_stray_after_envelope(arguments.uses_of("--envelope", typed)))
  operands = arguments.operands(options_with_values, typed)
  refuse_any(mistyping.find_stray_after_meter(operands.first_items(2)))

  refuse_any(mistyping.find_unclear_unit(options.parent))
  parent = read_height("parent", options.parent)
  refuse_any(mistyping.find_stray_in_words(options.child, options.words))
  refuse_any(mistyping.find_unclear_unit(options.child, beside: parent))
  child = read_height("child", options.child)

  if options.growing and options.earlier.is_empty() {
    fail Failure.bad_request("--growing needs --earlier, for a birthday to grow from")
  }

  if options.age is none and not options.earlier.is_empty() {
    fail Failure.bad_request("--earlier needs --age, for how old she is now")
  }

  var earlier = List<Birthday>()
  for birthday in options.earlier {
    if birthdays.split(birthday) is some(parts) {
      refuse_any(mistyping.find_unclear_unit(parts.height, beside: child))
    }

    earlier.push(read_birthday(birthday))
  }

  history = put_in_order(earlier, options.age, child)
  wanted = options.envelope.map(size => read_envelope(size))
  words = read_words(options.words)
  captions = titles.compose(words) catch problem { fail Failure.bad_request(problem.message) }

  beats = Beat.all.filter(beat => options.card is none or options.card == beat.number())
  couple = Couple { parent, child }
  cards = make_cards(beats, couple, captions, history, options.growing)
  if wanted is some(given) and find_objection(given, cards) is some(reason) {
    all_six = make_cards(Beat.all, couple, captions, history, options.growing)
    fail Failure.bad_request("{reason}, so {advise(given, all_six)}")
  }

  scale = wanted?.scale() else 1.0
  svg = if options.preview { preview.gallery(cards) } else { reel.strip(cards, scale) }
  io.save_or_print(options.out?.path(), add => add(svg)) catch e { fail Failure.not_written("{e}") }

  if wanted is some(given) { io.print_error("papas-shoes: {given.describe_cards()}") }
  if not cards.all(one => stage.is_to_scale(parent.millimeters, one.couple.child.millimeters)) {
    io.print_error(
      "papas-shoes: to be big enough to cut, the shorter dancer is drawn at a third of the taller"
    )
  }
}

fn report(exit_code: u8, message: Str) -> u8 {
  io.report(exit_code, "papas-shoes: {system.unquoted_line(message)}")
}

fn main() -> u8 {
  options = cli.read<Options>("papas-shoes") catch e { return cli.report(e) }
  run(options) catch failure {
    return match failure {
      :bad_request(message) => report(2, message)
      :not_written(message) => report(1, message)
    }
  }

  0
}
