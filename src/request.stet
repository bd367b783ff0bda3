// Reads the command line into a request for cards, or else refuses it.
import cli
import system
import ./arguments
import ./birthdays { Age, Birthday }
import ./envelope { Envelope }
import ./height { Couple, Height }
import ./mistyping { Slip }
import ./titles { Title }
import ./waltz { Beat }

// Draws six pop-up cards of a child waltzing on her father's shoes, as an SVG to cut and fold.
pub data Options {
  parent: Text,         // the parent's height, such as 180, 1.8m or 5ft11
  child: Text,          // the child's height
  words: List<Text>,    // for the title cards; a / by itself starts a new card
  age: Age?,            // her age now, for a door frame with her height on it
  earlier: List<Text>,  // an earlier birthday, such as 4:98, up to 18 times
  growing: Bool,        // show her growing from card to card, through those birthdays
  card: CardNumber?,    // draw just this card, which at its usual size fits on A4 or Letter
  envelope: Text?,      // size the cards for this envelope, in millimeters, such as 229x162
  preview: Bool,        // show the cards standing open, instead of flat for cutting
  out: cli.File?,       // save to this file instead of printing
}

pub Options is cli.Cli {
  parent as "PARENT",
  child as "CHILD",
  words as "WORDS",
  age as "--age N",
  earlier as "--earlier AGE:HEIGHT",
  card as "--card N",
  envelope as "--envelope SIZE",
  out as "-o --out"
}

pub const options_with_values: List<Text> = [
  "--age", "--earlier", "--card", "--envelope", "-o", "--out",
]

pub type CardNumber = Int where 1 <= it <= 6

pub data Request {
  couple: Couple,           // With her height today.
  history: List<Birthday>,  // Youngest first, ending with today's. Without --age there are none.
  is_growing: Bool,
  titles: List<Title>,  // One for each of the six beats.
  beats: List<Beat>,    // Those whose cards are wanted.
  envelope: Envelope?,
}

pub data Refusal { message: Text }

// `typed` is the command line that the options came from. A request with several faults is refused
// for the one that comes first here.
pub fn read(options: Options, typed: [Text]) -> Request {
  refuse_any(mistyping.find_lost_dash(options.words, typed))
  if arguments.uses_of("--age", typed).size > 1 { refuse("--age is given twice") }

  // These come before the heights are read, since a stray part may have been taken for one.
  refuse_any(mistyping.find_stray_after_birthday(arguments.uses_of("--earlier", typed)))
  refuse_any(mistyping.find_stray_after_envelope(arguments.uses_of("--envelope", typed)))
  operands = arguments.operands(options_with_values, typed)
  refuse_any(mistyping.find_stray_after_meter(operands.first_items(2)))

  refuse_any(mistyping.find_unclear_unit(options.parent))
  parent = read_height("parent", options.parent)
  refuse_any(mistyping.find_stray_in_words(options.child, options.words))
  refuse_any(mistyping.find_unclear_unit(options.child, beside: parent))
  child = read_height("child", options.child)

  if options.growing and options.earlier.is_empty() {
    refuse("--growing needs --earlier, for a birthday to grow from")
  }

  if options.age is none and not options.earlier.is_empty() {
    refuse("--earlier needs --age, for how old she is now")
  }

  var earlier = List<Birthday>()
  for birthday in options.earlier {
    if birthdays.split(birthday) is some(parts) {
      refuse_any(mistyping.find_unclear_unit(parts.height, beside: child))
    }

    earlier.push(read_birthday(birthday))
  }

  history = put_in_order(earlier, options.age, child)
  size = options.envelope.map(given => read_envelope(given))
  words = read_words(options.words)
  captions = titles.compose(words) catch problem { refuse(problem.message) }

  Request {
    couple: Couple { parent, child },
    history,
    is_growing: options.growing,
    titles: captions,
    beats: Beat.all.filter(beat => options.card is none or options.card == beat.number()),
    envelope: size,
  }
}

fn refuse(message: Str) -> never { fail Refusal { message } }

fn refuse_any(slip: Slip?) {
  if slip is some(found) { refuse(found.message()) }
}

fn read_height(whose: Str, typed: Str) -> Height {
  height.parse(typed) else refuse(
    "the {whose}'s height should be from 30 cm to 3 m, as in 180, 1.8m or 5ft11, but is \"{typed}\""
  )
}

// The arguments arrive with any bytes that aren't UTF-8 escaped, so this goes back to the bytes.
fn read_words(words: [Text]) -> Text {
  system.raw_name_bytes(words.join(" ")).into_text()
    else refuse("the words aren't in UTF-8, so they'd be printed as rubbish")
}

fn read_birthday(typed: Str) -> Birthday {
  birthdays.parse(typed) else refuse(
    "an --earlier birthday should be an age from 0 to 99 and a height from 30 cm to 3 m, as in 4:98 or 4:3ft2, but is \"{typed}\""
  )
}

fn put_in_order(earlier: [Birthday], age: Age?, child: Height) -> List<Birthday> {
  today = Birthday { age: age else return [], height: child }
  birthdays.in_order(earlier, today) catch problem { refuse(problem.message()) }
}

fn read_envelope(typed: Str) -> Envelope {
  envelope.parse(typed) else refuse(
    "the envelope should be two whole numbers of millimeters from 80 to 400 with an x between them, as in 229x162, but is \"{typed}\""
  )
}
