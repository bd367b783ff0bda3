// The rules of XML that these files could break. A browser shows nothing if one is broken.

pub fn is_well_formed(file: Str) -> Bool {
  if file.chars.any(
    c => (Int(c) < 32 and c is not '\t' | '\n' | '\r') or Int(c) is 0xFFFE | 0xFFFF
  ) {
    return false
  }

  for rest in file.split('&').list()[1..] {
    if not ["amp;", "lt;", "gt;", "quot;", "#39;", "#13;"].any(entity => rest.starts_with(entity)) {
      return false
    }
  }

  var open = List<Str>()
  for piece in file.split('<').list()[1..] {
    (tag, some(_)) = piece.cut('>') else return false
    if tag.count("\"") % 2 != 0 or tag.count("'") % 2 != 0 { return false }
    if tag.strip_prefix("/") is some(name) {
      if open.pop() != name { return false }
    } else if not tag.ends_with("/") {
      open.push(tag.cut(' ').0)
    }
  }

  open.is_empty()
}

expect is_well_formed("<a b='c'><d/>&amp;</a>")

expect not is_well_formed(
  each("<a>", "<a></b>", "<a>&</a>", "<a><</a>", "<a b='c></a>", "<a>\u{1}</a>")
)
