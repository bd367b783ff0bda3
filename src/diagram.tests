import ./height { Height }

const couple = Couple {
  parent: Height { millimeters: 1800, units: :metric },
  child: Height { millimeters: 1200, units: :metric },
}

test "the path that's drawn is as long as the distance that's written" {
  (beat, written) = each(
    (Beat.one, 15.0),
    (Beat.two, 34.0),
    (Beat.three, 45.0),
    (Beat.four, 60.0),
    (Beat.five, 79.0),
    (Beat.six, 90.0),
  )
  text = draw(couple, beat).text()
  expect text.contains(">Carried {written} cm<")
    and text.contains(">of 90 cm round")
    and text.contains(">30 cm<")

  // The ruler makes the box's long side, which is 20 mm on the plan, 30 cm.
  points = path(beat)
  var length = 0.0
  for i in 1..points.size { length += (points[i] - points[i - 1]).length() }
  expect (length * 30.0 / 20.0).round() == written
}

test "the diagram answers in the parent's units" {
  tall = Couple { ..couple, parent: Height { millimeters: 1829, units: :imperial } }
  expect draw(tall, :six).text().contains(">Carried 3 ft 0 in<")
}
