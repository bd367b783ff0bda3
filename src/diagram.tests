import ../test/heights { typed }
import ../test/printer

const couple = Couple { parent: typed("180"), child: typed("120") }

test "the path that's drawn is as long as the distance that's written" {
  (beat, written) = each(
    (Beat.one, 15.0),
    (Beat.two, 34.0),
    (Beat.three, 45.0),
    (Beat.four, 60.0),
    (Beat.five, 79.0),
    (Beat.six, 90.0),
  )
  text = draw(couple, beat).text()
  expect text.contains(">Carried {written} cm<")
    and text.contains(">of 90 cm round")
    and text.contains(">30 cm<")

  // The ruler makes the box's long side, which is 20 mm on the plan, 30 cm.
  points = path(beat)
  var length = 0.0
  for i in 1..points.size { length += (points[i] - points[i - 1]).length() }
  expect (length * 30.0 / 20.0).round() == written
}

test "the diagram answers in the parent's units" {
  tall = Couple { ..couple, parent: typed("6ft") }
  expect draw(tall, :six).text().contains(">Carried 3 ft 0 in<")
}

// The diagram alone, as it comes out of a printer.
fn printed(beat: Beat) -> printer.Page {
  printer.print(ink.document("diagram", 150.0, 130.0, draw(couple, beat)))
}

fn lines_of_width(page: printer.Page, width: F64) -> List<List<Point>> {
  page.marks.filter(mark => mark.pen?.width == width).map(mark => mark.points)
}

test "measuring the heavy line with the printed ruler gives the printed distance" {
  page = printed(each(Beat.all))
  [heavy] = lines_of_width(page, 0.7) else panic("one heavy line")
  [left, right] = lines_of_width(page, 0.2)
      .filter(line => line.size == 2 and line[0].x == line[1].x)
    else panic("a tick at each end of the ruler")
  ruler = page.labels.first_where(label => left[0].x < label.anchor.x < right[0].x)
    else panic("a length between the ticks")
  centimeters = ruler.words.trim_suffix(" cm").to_float() else panic("a number")

  var length = 0.0
  for i in 1..heavy.size { length += (heavy[i] - heavy[i - 1]).length() }
  measured = length * centimeters / (right[0].x - left[0].x)
  expect page.labels.any(label => label.words == "Carried {measured.round()} cm")
}

test "seen from above, he sets off to the right, and then steps aside down the page" {
  [heavy] = lines_of_width(printed(:six), 0.7) else panic("one heavy line")
  expect heavy.map(point => point - heavy[0]) == [
    at(0.0, 0.0),
    at(10.0, 0.0),
    at(20.0, 7.5),
    at(20.0, 15.0),
    at(10.0, 15.0),
    at(0.0, 7.5),
    at(0.0, 0.0),
  ]
}
