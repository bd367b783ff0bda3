import ./xml_rules { is_well_formed }
import ./shapes { at, box }

expect closed_path([at(0.0, 0.0), at(1.004, 2.5), at(-0.001, -3.0)]) == "M0,0 1,-2.5 0,3Z"

test "a document is well-formed, whatever the words" (words: Text) {
  body = Html.join([
    draw([:patch(box(0.0, 0.0, 1.0, 1.0), :hatched)]),
    write(words, at(1.0, 1.0), Lettering { size: 4.0 }),
  ])
  expect is_well_formed(document(words, 10.0, 20.0, body))
}

test "every hatching is defined" {
  if each(Tone.all).paint.strip_prefix("url(#") is some(rest) {
    expect hatchings.text().contains("id=\"{rest.trim_suffix(")")}\"")
  }
}
