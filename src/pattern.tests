import ./folding { Frame }

// A plain step, 4 mm wide, 6 mm high and 2 mm deep.
fn step() -> Sheet {
  grid = Grid { left: 0, bottom: -20, width: 40, height: 60 }
  faces = List.filled_by(grid.size(), cell => step_face(grid.x(cell), grid.level(cell)))
  Sheet { grid, frame: Frame { depth: 10, hat: 30, upper_hand: 0, lower_hand: 0 }, faces }
}

fn step_face(x: Int, level: Int) -> Face? {
  if 10 <= x < 30 and -10 <= level < 30 {
    return if level < 20 { :father } else { :hat_strap }
  }

  if level < 0 { :floor } else { :wall }
}

test "a step has three folds, and breaks the gutter" {
  across = Span { left: 10, right: 30 }
  expect trace(step()).folds == [
    Fold { hinge: :gutter, level: 0, span: Span { left: 0, right: 10 } },
    Fold { hinge: :gutter, level: 0, span: Span { left: 30, right: 40 } },
    Fold { hinge: :heel, level: -10, span: across },
    Fold { hinge: :hat, level: 20, span: across },
    Fold { hinge: :hat_to_wall, level: 30, span: across },
  ]
}

test "a step is cut once down each side, in straight lines" {
  cuts = trace(step()).cuts
  expect cuts.all(cut => cut.size == 2 and cut[0].x == cut[1].x and (cut[0].x - 4.0).abs() == 2.0)
  expect cuts.sum(cut => (cut[1] - cut[0]).length()).is_near(16.0, 0.001)
}

test "a round scrap is cut as one closed curve, within a cell of its edge" {
  grid = Grid { left: 0, bottom: 0, width: 60, height: 60 }
  var paper = Sheet { ..step(), grid, faces: List.filled(grid.size(), :wall) }
  grid.each_inside(shapes.circle(at(6.0, 6.0), 4.0), cell => paper.faces[cell] = none)
  [cut] = trace(paper).cuts else panic("one cut")
  expect trace(paper).scraps == [at(6.0, 6.0)]
  expect cut.first() == cut.last()
  expect cut.all(point => (point - at(6.0, 6.0)).length().is_near(4.0, 0.2))
  for i in 1..cut.size {
    expect (cut[i - 1].mix(cut[i], 0.5) - at(6.0, 6.0)).length().is_near(4.0, 0.2)
  }
}
