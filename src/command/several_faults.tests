// A request with several faults is refused for just one of them.
import system
import server/scenarios
import ./helpers { refusal_of, with_tool }

test "the fault that's checked first is the one that I'm told of" with scenarios {
  latin_1 = system.decode_file_name([0xEB])

  // Each request has the fault that's named, and one that's checked after it.
  (typed, why) = each(
    ("180 105 --age 5 --age 6 Love -- Papa", "a bare --"),
    ("180 105 --earlier 4:3ft 2in --age 5 --age 6", "--age is given twice"),
    ("180 105 --age 5 --earlier 4:98 3:90 --earlier 2:2ft 9in", "its own --earlier"),
    ("180 105 --envelope 229x162 mm --age 5 --earlier 4:1m 5", "as in 120 for 1 m 20"),
    ("180 1m 20 --envelope 229x162 mm", "always in millimeters"),
    ("5.11ft 1m 20", "as in 120 for 1 m 20"),
    ("50.5ft 105", "whole feet and inches"),
    ("29 3ft 5in", "the parent's height"),
    ("6ft 41 in", "quotes round the whole height"),
    ("6ft 20", "give its unit"),
    ("180 29 --growing", "the child's height"),
    ("180 29 --envelope 5x5", "the child's height"),
    ("180 105 --growing --envelope 5x5", "--growing needs --earlier"),
    ("180 105 --earlier 4:3.5ft", "--earlier needs --age"),
    ("180 3ft5 --age 5 --earlier four:38", "give its unit"),
    ("180 3ft5 --age 5 --earlier 98 --earlier 4:38", "but is \"98\""),
    ("180 105 --age 5 --earlier 6:98 --earlier 98", "but is \"98\""),
    ("180 105 --envelope 5x5 --age 5 --earlier 6:98", "but 6 isn't"),
    ("180 105 {latin_1} --envelope 5x5", "but is \"5x5\""),
    ("180 105 / / / / / / {latin_1}", "UTF-8"),
    ("180 105 --envelope 80x80 / / / / / /", "five slashes"),
    ("180 105 -o missing/card.svg --envelope 80x80 --card 1", "too thin"),
  )
  with_tool(() => { expect refusal_of(typed).contains(why) })
}
