import ./stage { Sizes }
import ./waltz { Beat }

test "she stands on his shoes, and nothing of her is lower" (daughter: stage.Stature) {
  posed = pose.new(Sizes { father: stage.tallest, daughter }, each(Beat.all))
  lowest = ink.patches(picture(posed)).flat_map(outline => outline.map(point => point.y)).min()
  expect lowest is some(y) and y.is_near(to_mm(posed.frame.level(:her_feet)), 0.001)
}

// How far above his shoes the top of her hair is, in millimeters.
fn crown(sizes: Sizes, beat: Beat) -> F64 {
  posed = pose.new(sizes, beat)

  // Her head's patches are the ponytail, the face, the hair and then the bow.
  hair = ink.patches(head(posed.daughter.trunk.head, posed.swing))[2]
  top = hair.map(point => point.y).max() else panic("she has hair")
  top - to_mm(posed.frame.level(:her_feet))
}

test "at every size, the top of her head is from 2.75 mm under her stature to 1.25 mm over" {
  beat = each(Beat.all)
  for shorter in 60..=180 {
    expect -2.75
      <= crown(Sizes { father: 180, daughter: shorter }, beat) - F64(shorter) / 2.0
      <= 1.25
    expect -2.75 <= crown(Sizes { father: shorter, daughter: 180 }, beat) - 90.0 <= 1.25
  }
}

test "each size up, her head is higher" {
  beat = each(Beat.all)
  crowns = List.filled_by(121, i => crown(Sizes { father: 180, daughter: 60 + i }, beat))
  for i in 1..crowns.size { expect crowns[i] > crowns[i - 1] }
}
