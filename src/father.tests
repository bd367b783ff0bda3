import ./stage { Sizes }
import ./waltz { Beat }

test "he stands on his soles, and nothing of him is lower" (daughter: stage.Stature) {
  posed = pose.new(Sizes { father: stage.tallest, daughter }, each(Beat.all))
  lowest = ink.patches(picture(posed)).flat_map(outline => outline.map(point => point.y)).min()
  expect lowest is some(y) and y.is_near(to_mm(posed.frame.level(:soles)), 0.001)
}
