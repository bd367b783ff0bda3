test "the set stays inside its frame" {
  for mark in picture(each(Beat.all), each(-1.0, 1.0), each(false, true)) {
    (:wash(points, _) | :patch(points, _) | :line(points, _, _)) = mark
    expect points.all(
      point => left - 0.001 <= point.x <= right + 0.001 and bottom - 0.001 <= point.y <= top + 0.001
    )
  }
}

test "something moves in every frame" {
  beat = each(Beat.all)
  expect picture(beat, 0.0) != picture(beat.previous(), 0.0)
}

test "the moon still rises when the door has taken its window" {
  beat = each(Beat.all)
  expect picture(beat, 0.0, true).has(moon(18.0, beat)[0])
}
