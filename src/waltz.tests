test "the feet take turns" {
  beat = each(Beat.all)
  expect beat.moves != beat.previous().moves
}

test "the feet close on three and six, at opposite corners" {
  expect Beat.all.filter(beat => place(beat, :left) == place(beat, :right)) == [:three, :six]
  expect place(:three, :left) == Place { forward: 4, aside: 3 }
  expect place(:six, :left) == Place { forward: 0, aside: 0 }
}

test "one box carries her half his height" {
  expect Beat.all.map(beat => carried(1800, 1200, beat))
    == [150.0, 337.5, 450.0, 600.0, 787.5, 900.0]
}

test "he shortens his step for a toddler" { expect carried(1800, 750, :six) == 600.0 }

test "the distance is the length of the path between her feet" (
  parent: Millimeters,
  child: Millimeters,
) {
  var length = 0.0
  for beat in Beat.all {
    (from, to) = (middle(beat.previous()), middle(beat))
    length += (to.0 - from.0).hypot(to.1 - from.1) * min(F64(parent) / 24.0, F64(child) / 15.0)
    expect carried(parent, child, beat).is_near(length, 0.000001)
  }
}

fn middle(beat: Beat) -> (F64, F64) {
  (left, right) = (place(beat, :left), place(beat, :right))
  (F64(left.forward + right.forward) / 2.0, F64(left.aside + right.aside) / 2.0)
}
