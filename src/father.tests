import ./stage { Sizes }
import ./waltz { Beat }

test "he stands on his soles, and nothing of him is lower" (daughter: stage.Stature) {
  posed = pose.new(Sizes { father: stage.tallest, daughter }, each(Beat.all))
  lowest = ink.patches(picture(posed)).flat_map(outline => outline.map(point => point.y)).min()
  expect lowest is some(y) and y.is_near(to_mm(posed.frame.level(:soles)), 0.001)
}

test "the toe that the proofs speak of is the front of the sole that's drawn" {
  stance = stage.stance(Sizes { father: 180, daughter: 105 }, each(Beat.all))
  footing = each(stance.left, stance.right)
  upper = ink.patches(shoe(footing, 0.0, :slate))[0]
  sole = upper.filter(point => point.y.is_near(-7.0, 0.001)).map(point => stage.to_cells(point.x))
  expect sole.any(x => x <= footing.toe.left) and sole.max() == footing.toe.right
}
