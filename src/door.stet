// The ballroom's door, in millimeters from the left end of the gutter. Everything on it is placed
// from its middle.
import ./ink { Picture }
import ./shapes { Axes, at, box }

const middle = 131.0
const half_width = 10.0
const height = 97.0
const post_width = 4.5

// The sides of the right-hand post, which is the one that no dancer is ever cut out of.
pub const post_left = middle + half_width
pub const post_right = post_left + post_width

// Where the labels end. The longest, "99 · 8 ft 11 in", runs 14 mm to the left of this, and
// test/every_size.sh shows that no cut comes within 2 mm of that.
pub const labels_right = post_left - 5.5

// The door and that post are plain white between the plinths and the lintel, to be written on.
pub fn picture() -> Picture {
  fluted_left = middle - half_width - post_width
  leaf() + post(fluted_left) + post(post_left) + flutes(fluted_left) + lintel()
}

fn leaf() -> Picture {
  [
    :patch(box(middle - half_width, 0.0, middle + half_width, height), :white),
    :patch(box(middle - 8.0, 2.5, middle + 8.0, 8.0), :mist),
  ]
}

// A post on its plinth.
fn post(left: F64) -> Picture {
  [
    :patch(box(left, 0.0, left + post_width, height), :white),
    :patch(box(left - 0.4, 0.0, left + post_width + 0.4, 8.0), :silver),
  ]
}

fn flutes(left: F64) -> Picture {
  var marks = Picture()
  for x in [left + 1.2, left + 2.25, left + 3.3] {
    marks.push(:line([at(x, 10.0), at(x, height - 2.0)], :silver, 0.45))
  }

  marks
}

// It has a keystone, and a rosette over each post.
fn lintel() -> Picture {
  axes = Axes(at(middle, height), 1.0, 0.0, 1.0)
  var marks: Picture = [
    :patch(axes.points("-14.5,0 14.5,0 14.5,4.5 -14.5,4.5"), :pearl),
    :patch(axes.points("-14.9,4.5 14.9,4.5 14.9,6 -14.9,6"), :silver),
    :patch(axes.points("-10,0.8 10,0.8 10,3.7 -10,3.7"), :hatched),
    :patch(axes.points("-1.4,-0.4 1.4,-0.4 2.2,6.8 -2.2,6.8"), :white),
  ]
  for x in [-12.25, 12.25] {
    marks.extend([
      :patch(axes.circle(x, 2.25, 1.5), :white),
      :wash(axes.circle(x, 2.25, 0.6), :pewter),
    ])
  }

  marks
}
