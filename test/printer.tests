fn page(body: Str) -> Page {
  print(`<svg width="20mm" height="10mm" viewBox="0 0 20 10">` + body + "</svg>")
}

// The ink along y = 5, at every half millimeter.
fn row(body: Str) -> Text {
  printed = page(body)
  List
    .filled_by(21, i => if printed.paint_at(at(F64(i) / 2.0, 5.0)) == black { "#" } else { "." })
    .join("")
}

test "later ink covers earlier, and a group moves what's in it" {
  printed = page(
    `<path d="M0,0 8,0 8,8Z" fill="#666"/>`
      + `<g transform="translate(4 1)" fill="#aaa"><rect width="2" height="2"/></g>`
      + `<path d='M0,9 9,9' fill='none' stroke='#000' stroke-width='.4'/>`
  )
  expect printed.size == at(20.0, 10.0)
  expect [at(7.0, 2.0), at(5.0, 2.0), at(2.0, 7.0), at(5.0, 9.1), at(5.0, 9.3)].map(
    point => printed.paint_at(point)
  ) == ["#666", "#aaa", white, black, white]
}

test "a dash of no length shows only with a round cap, which can be inherited" {
  line = `<path d="M0,5 10,5" fill="none" stroke="#000" stroke-width=".2" `
    + `stroke-dasharray="2 1 0 1" stroke-dashoffset="-.5"/>`
  expect row(`<g stroke-linecap="round">` + line + "</g>") == ".#####.#.#####.#.####"
  expect row(line) == ".#####...#####...####"
}

test "a definition isn't drawn, and words are read as they're shown" {
  printed = page(
    `<defs><path d="M0,0 9,0 9,9Z"/></defs><text x="1" y="2" font-size="3">A &amp; &lt;b&gt;</text>`
  )
  expect printed.marks.is_empty()
  expect printed.labels
    == [Label { words: "A & <b>", anchor: at(1.0, 2.0), size: 3.0, paint: black }]
}

test "words can't be read under paint, or on their own color" {
  (words, box) =
    (`<text x="1" y="2" fill="#666">a</text>`, `<rect width="9" height="9" fill="#aaa"/>`)
  expect page(box + words).labels.size == 1
  expect page(words + box).labels.is_empty()
  expect page(box.replace("#aaa", "#666") + words).labels.is_empty()
}

test "a drawing is stretched to fill its paper, with its pens, dashes and type" {
  small = `<svg width="20mm" height="10mm" viewBox="0 0 10 5"><g transform="translate(1 0)">`
    + `<path d="M0,2 8,2" stroke="#000" stroke-width=".1" stroke-dasharray="1 2" stroke-dashoffset="1"/>`
    + `<text x="1" y="4" font-size="2">a</text></g></svg>`
  expect print(small) == page(
    `<path d="M2,4 18,4" stroke="#000" stroke-width=".2" stroke-dasharray="2 4" stroke-dashoffset="2"/>`
      + `<text x="4" y="8" font-size="4">a</text>`
  )
}
