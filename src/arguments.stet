// What std/cli doesn't tell us about a command line: where each option was given.

// An option's value, and the argument that comes straight after it.
pub data Use { value: Text, next: Text? }

// The arguments are ones that std/cli has accepted, so no option's name is another's value.
pub fn uses_of(option: Str, arguments: [Text]) -> List<Use> {
  var found = List<Use>()
  for i, argument in arguments {
    if argument == "--" { break }
    if argument == option {
      found.push(Use { value: arguments[i + 1], next: arguments.get(i + 2) })
    } else if argument.strip_prefix("{option}=") is some(value) {
      found.push(Use { value, next: arguments.get(i + 1) })
    }
  }

  found
}
