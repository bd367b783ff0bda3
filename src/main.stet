// papas-shoes PARENT CHILD [WORDS...]
import cli
import io
import system
import ./deck
import ./fitting
import ./inspection
import ./pattern
import ./preview
import ./reel
import ./request { Options, Refusal }

// No sheet is turned into lines to cut unless it has just passed inspection.
claim before pattern.trace(traced) {
  last inspection.find_flaw(inspected, _) returned none and identical(inspected, traced)
}

fn run(options: Options) {
  wanted = request.read(options, Env.args().map(argument => "{argument}"))
  cards = deck.make(wanted, wanted.beats)
  fitting.check(wanted, cards)

  scale = wanted.envelope?.scale() else 1.0
  svg = if options.preview { preview.gallery(cards) } else { reel.strip(cards, scale) }
  io.save_or_print(options.out?.path(), add => add(svg))

  if wanted.envelope is some(size) { io.print_error("papas-shoes: {size.describe_cards()}") }
  if not cards.all(one => one.is_to_scale()) {
    io.print_error(
      "papas-shoes: to be big enough to cut, the shorter dancer is drawn at a third of the taller"
    )
  }
}

fn report(exit_code: u8, message: Str) -> u8 {
  io.report(exit_code, "papas-shoes: {system.unquoted_line(message)}")
}

fn main() -> u8 {
  options = cli.read<Options>("papas-shoes") catch e { return cli.report(e) }
  run(options) catch failure {
    return match failure {
      Refusal(refusal) => report(2, refusal.message)
      io.Error(e) => report(1, "{e}")
    }
  }

  0
}
