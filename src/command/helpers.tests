// The tests in this folder run the real main on a simulated machine, with a file for each subject.
// These are the helpers that they share.
import server/scenarios { CommandResult, read_file, run_command }
import ../main
import /test/door_reader
import /test/printer { Bounds }
import /test/reader

pub const scale_note =
  "papas-shoes: to be big enough to cut, the shorter dancer is drawn at a third of the taller\n"

pub fn with_tool(scene: fn()) { scenarios.run(main.main, autostart: false, scene) }

// Expects a request to save just what it prints. This returns the printed copy, since a thorough
// run damages files, and the model printer panics at an SVG that it doesn't know.
pub fn print_and_save(typed: Str, name: Str, stderr: Str = "") -> Text {
  printed = run_command(typed).stdout
  expect run_command("{typed} -o {name}") == CommandResult { stderr }
  expect read_file(name) == printed
  printed
}

// Expects a request to be refused, with nothing printed and no file saved, and returns the message.
pub fn refusal_of(typed: Str) -> Text {
  before = saved_files()
  result = run_command(typed)
  expect result.exit_code == 2 and result.stdout == "" and saved_files() == before
  result.stderr
}

fn saved_files() -> Map<Text, List<u8>> { scenarios.main_host().edit_disk(disk => disk.files) }

pub fn title_of(one: reader.Card) -> List<Text> { words_in(one, 20.0, 186.0, 130.0, 217.0) }

pub fn diagram_of(one: reader.Card) -> List<Text> { words_in(one, 4.0, 224.0, 112.0, 253.0) }

// The lines that can be read in an area of a card at 100%, from the top down.
fn words_in(one: reader.Card, left: F64, top: F64, right: F64, bottom: F64) -> List<Text> {
  area = Bounds { left: one.frame.left + left, top, right: one.frame.left + right, bottom }
  one.page.around(area).labels.sorted_by(label => label.anchor.y).map(label => label.words)
}

// Each label on the door, and the height of its mark.
pub fn door_of(one: reader.Card) -> List<(Text, F64)> {
  door_reader.read(one).map(reading => (reading.words, reading.height))
}

test "a file that's saved would be noticed" with scenarios {
  with_tool(() => {
    before = saved_files()
    expect run_command("180 105 --card 1 -o card.svg") == CommandResult {}
    expect saved_files() != before
  })
}
