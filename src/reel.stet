// Lays the cards side by side in one file.
import markup
import ./card { Card }
import ./film
import ./ink { number }

const title = "Standing on Papa's Shoes"

// With this margin, one card fits on A4 or US Letter.
const margin = 5.0

pub fn strip(cards: [Card], scale: F64 = 1.0) -> Text {
  var frames = List<Html>()
  for i, one in cards {
    frames.push("""
      <g class="card" transform="translate({number(margin + F64(i) * film.width)} {number(margin + film.half_height)})">
      {one.artwork()}{one.markings()}</g>

      """)
  }

  width = F64(cards.size) * film.width + 2.0 * margin
  ink.document(title, width, 2.0 * (film.half_height + margin), Html.join(frames), scale)
}
