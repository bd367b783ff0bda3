// The set. It's pale, so that the dancers and the black lines stand out. From frame to frame the
// moon rises, the chandelier swings and another note leaves the gramophone.
import math { pi }
import ./door
import ./ink { Mark, Picture }
import ./shapes { Axes, Point, at, box, circle }
import ./waltz { Beat }

// The edges of the picture, in millimeters from the left end of the gutter.
pub const left = 4.0
pub const right = 146.0
pub const top = 118.0
pub const bottom = -44.0

// The middle of each window.
const left_window = 18.0
const right_window = 132.0

pub fn with_two_windows(beat: Beat, swing: F64) -> Picture {
  wall()
    + window(left_window)
    + window(right_window)
    + moon(right_window, beat)
    + glazing(left_window)
    + glazing(right_window)
    + furnishings(beat, swing)
    + palm(at(133.0, 0.0), swing)
}

// The door takes the place of the right-hand window and the palm.
pub fn with_door(beat: Beat, swing: F64) -> Picture {
  wall()
    + window(left_window)
    + door.picture()
    + moon(left_window, beat)
    + glazing(left_window)
    + furnishings(beat, swing)
}

// What both rooms have in front of the wall.
fn furnishings(beat: Beat, swing: F64) -> Picture {
  chandelier(Axes(at(107.0, 114.0), 1.0, -0.12 * swing, 1.0))
    + valance()
    + floor()
    + gramophone(Axes(at(15.0, 0.0), 1.0, 0.0, 1.0), beat.number())
}

fn wall() -> Picture {
  var marks: Picture = [
    :wash(box(left, 0.0, right, top), :mist),
    :wash(box(left, 0.0, right, 20.0), :pearl),
  ]
  for i in 0..7 {
    x = left + 2.5 + F64(i) * 20.0
    marks.push(:line(shapes.closed(box(x, 4.5, x + 17.0, 16.0)), :silver, 0.4))
  }

  // The spotlight, with rays that run out to its rim.
  center = at(75.0, 52.0)
  marks.push(:line([at(left, 20.0), at(right, 20.0)], :pewter, 0.7))
  marks.extend([:wash(circle(center, 47.0), :pearl), :wash(circle(center, 45.5), :white)])
  for i in 0..72 {
    ray = shapes.heading(F64(i) * pi / 36.0)
    marks.push(
      :line(
        [center + ray * (if i % 2 == 0 { 38.0 } else { 41.5 }), center + ray * 45.0],
        :silver,
        0.25,
      )
    )
  }

  marks
}

fn arch(x: F64, radius: F64, sill: F64) -> shapes.Outline {
  shapes.arc(at(x, 86.0), radius, 0.0, pi) + [at(x - radius, sill), at(x + radius, sill)]
}

fn window(x: F64) -> Picture {
  var marks: Picture = [
    :patch(arch(x, 10.0, 44.0), :white),
    :patch(arch(x, 8.4, 45.6), :crosshatched),
  ]
  for star in Axes(at(x, 0.0), 1.0, 0.0, 1.0).points("-5,80 3,89 5.5,67 -3.5,63 -2.5,90.5 4,52") {
    marks.push(:wash(circle(star, 0.5), :white))
  }

  marks + [Mark.patch(box(x - 11.5, 42.4, x + 11.5, 44.0), :silver)]
}

fn moon(window_x: F64, beat: Beat) -> Picture {
  risen = F64(Int(beat))
  [:patch(circle(at(window_x - 3.0 + risen, 54.0 + 6.0 * risen), 3.2), :white)]
}

fn glazing(x: F64) -> Picture {
  bars = [59.0, 72.5, 86.0].map(y => Mark.line([at(x - 8.4, y), at(x + 8.4, y)], :white, 0.7))
  bars + [Mark.line([at(x, 45.6), at(x, 94.4)], :white, 0.7)]
}

fn valance() -> Picture {
  var marks = Picture()
  width = (right - left) / 5.0
  for i in 0..5 {
    x = left + (F64(i) + 0.5) * width
    for ring, drop in [12.0, 8.5, 4.5] {
      swag = shapes.arc(at(0.0, 0.0), 14.0, pi, pi)
        .map(p => at(x + p.x * width / 28.0, top + p.y * drop / 14.0))
      marks.push(:patch(swag, if ring == 1 { :hatched } else { :silver }))
    }
  }

  marks
}

fn chandelier(hook: Axes) -> Picture {
  var marks: Picture = [:line(hook.points("0,0 0,-22"), :pewter, 0.5)]
  for x in [-9.0, -4.5, 4.5, 9.0] {
    branch = shapes.arc(at(x / 2.0, -18.0), x.abs() / 2.0, pi, pi).map(p => hook.at(p.x, p.y))
    marks.extend([
      :line(branch, :slate, 0.45),
      :patch(shapes.limb(hook.at(x, -18.0), 0.6, hook.at(x, -15.0), 0.6), :white),
      :patch(shapes.limb(hook.at(x, -13.4), 0.6, hook.at(x, -12.2), 0.1), :white),
      :patch(hook.circle(x * 0.6, -21.8 - x.abs() * 0.22, 0.6), :white),
    ])
  }

  marks + [Mark.patch(hook.rounded("0,-16! 1.8,-22 0,-26! -1.8,-22"), :silver)]
}

fn floor() -> Picture {
  var marks = Picture()
  (across, down) = ((right - left) / 13.0, -bottom / 4.0)
  for column in 0..13 {
    for row in 0..4 {
      tile = Axes {
        origin: at(left + across * F64(column), -down * F64(row)),
        right: at(across, 0.0),
        up: at(0.0, -down),
      }

      marks.push(:wash(tile.points("0.5,0 1,0.5 0.5,1 0,0.5"), :pearl))
    }
  }

  marks
}

fn gramophone(base: Axes, notes: Int) -> Picture {
  var marks: Picture = [
    :patch(base.points("-7,1.5 -5.8,1.5 -4.5,14 4.5,14 5.8,1.5 7,1.5 6.5,16 -6.5,16"), :pewter),
    :patch(base.points("-5,16 5,16 5,21 -5,21"), :hatched),
    :line(base.points("-4,21.6 4,21.6"), :slate, 0.8),
    :line(base.points("-5,18.5 -7.5,18.5 -7.5,20.2 -8.6,20.2"), :slate, 0.45),
    :patch(base.rounded("-3,22! -5,27 -0.5,31 2.5,38! 8,27! 1,27.6 -2.6,26 -1.6,22!"), :silver),
    :patch(base.rounded("0.6,38.4 5,39.6 10.2,27.4 6,25.2"), :white),
    :wash(base.circle(4.6, 32.0, 1.2), :pewter),
  ]
  for spot in base.points("13,37 17,44 18,53 19,63 21,73 26,81")[..notes] {
    note = Axes(spot, 1.0, 0.15, 1.0)
    marks.extend([
      :wash(note.circle(0.0, 0.0, 1.0), :slate),
      :line(note.points("0.85,0 0.85,4 2.4,2.8"), :slate, 0.35),
    ])
  }

  marks
}

fn palm(foot: Point, swing: F64) -> Picture {
  var marks = Picture()
  for lean in [-1.0, 1.0, -0.5, 0.5, 0.0] {
    facing = if lean < 0.0 { -1.0 } else { 1.0 }
    frond = Axes(
      foot + at(0.0, 11.0),
      1.3 - 0.7 * lean.abs(),
      0.55 * lean.abs() + 0.04 * swing * facing,
      facing,
    )
    marks.push(:patch(frond.rounded("0,0! -2.6,11 -0.5,19 4.5,21! 2.2,13"), :silver))
  }

  marks + [
    Mark.patch(
      Axes(foot, 1.0, 0.0, 1.0).rounded("-3.5,1.5! 3.5,1.5! 5.6,8 5,12! -5,12! -5.6,8"),
      :hatched,
    ),
  ]
}
