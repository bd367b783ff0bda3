fn find(typed: Str) -> List<Use> { uses_of("--x", typed.words().map(word => copy word)) }

test "finds an option whether or not its value is joined to it" {
  expect find("a --x 1 b --x=2 --x 3") == [
    Use { value: "1", next: "b" },
    Use { value: "2", next: "--x" },
    Use { value: "3", next: none },
  ]
}

test "a longer name, another's value and a word after -- aren't the option" {
  expect find(each("--xy 1", "--out=--x 1", "-- --x 1", "-- --x")).is_empty()
}

test "an operand is neither an option nor its value, until --" {
  typed = "a --x 1 --flag b --x=2 c -- --x 3".words().map(word => copy word)
  expect operands(["--x"], typed) == [
    Use { value: "a", next: "--x" },
    Use { value: "b", next: "--x=2" },
    Use { value: "c", next: "--" },
    Use { value: "--x", next: "3" },
    Use { value: "3", next: none },
  ]
}
