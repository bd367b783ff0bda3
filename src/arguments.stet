// What std/cli doesn't tell us about a command line: where each argument was given.

// An option's value or an operand, and the argument that comes straight after it.
pub data Use { value: Text, next: Text? }

// The arguments are ones that std/cli has accepted, so no option's name is another's value.
pub fn uses_of(option: Str, arguments: [Text]) -> List<Use> {
  var found = List<Use>()
  for i, argument in arguments {
    if argument == "--" { break }
    if argument == option {
      found.push(Use { value: arguments[i + 1], next: arguments.get(i + 2) })
    } else if argument.strip_prefix("{option}=") is some(value) {
      found.push(Use { value, next: arguments.get(i + 1) })
    }
  }

  found
}

// `with_values` names every option that takes a value. An operand that starts with a dash, such as
// -3, is left out unless it's after --.
pub fn operands(with_values: [Text], arguments: [Text]) -> List<Use> {
  var found = List<Use>(), has_options = true
  for i, argument in arguments {
    is_value = i > 0 and with_values.has(arguments[i - 1])
    if not has_options or not (is_value or argument.starts_with("-")) {
      found.push(Use { value: argument, next: arguments.get(i + 1) })
    }

    if argument == "--" { has_options = false }
  }

  found
}

// Those of the last operands that came before the first bare --, or none of them if there isn't
// one.
pub fn before_dashes(last_operands: [Text], arguments: [Text]) -> [Text] {
  from last_operands

  at = arguments.find("--") else return last_operands[..0]
  after = arguments.size - at - 1
  last_operands[..max(last_operands.size - after, 0)]
}
