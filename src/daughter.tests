import ./stage { Sizes }
import ./waltz { Beat }

test "she stands on his shoes, and nothing of her is lower" (daughter: stage.Stature) {
  posed = pose.new(Sizes { father: stage.tallest, daughter }, each(Beat.all))
  lowest = ink.patches(picture(posed)).flat_map(outline => outline.map(point => point.y)).min()
  expect lowest is some(y) and y.is_near(to_mm(posed.frame.level(:her_feet)), 0.001)
}
