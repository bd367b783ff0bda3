test "the set stays inside its frame" {
  (beat, swing) = (each(Beat.all), each(-1.0, 1.0))
  for mark in with_two_windows(beat, swing) + with_door(beat, swing) {
    (:wash(points, _) | :patch(points, _) | :line(points, _, _)) = mark
    expect points.all(
      point => left - 0.001 <= point.x <= right + 0.001 and bottom - 0.001 <= point.y <= top + 0.001
    )
  }
}

test "something moves in every frame" {
  beat = each(Beat.all)
  expect with_two_windows(beat, 0.0) != with_two_windows(beat.previous(), 0.0)
}

test "the moon still rises when the door has taken its window" {
  beat = each(Beat.all)
  expect with_door(beat, 0.0).has(moon(left_window, beat)[0])
}
