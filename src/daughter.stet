// The daughter, in a party frock and a ponytail. Every patch is part of her paper.
import ./ink { Mark, Picture, Tone }
import ./pose { Dancer, Limb, Pose }
import ./shapes { Axes, at, limb }
import ./stage { Span, to_mm }
import ./folding

pub fn picture(posed: Pose) -> Picture {
  her = posed.daughter
  floor = -to_mm(posed.stance.depth + folding.her_distance)
  soles = floor + to_mm(folding.shoe_height)
  arm(her, her.far_arm, posed.upper_hand, floor + to_mm(posed.frame.upper_hand), :silver)
    + between_legs(her, soles)
    + leg(her, her.far_leg, posed.stance.left.her_foot, soles, :silver)
    + leg(her, her.near_leg, posed.stance.right.her_foot, soles, :pearl)
    + frock(her, posed.swing)
    + head(her.trunk.head, posed.swing)
    + arm(her, her.near_arm, posed.lower_hand, floor + to_mm(posed.frame.lower_hand), :pearl)
}

// The paper between her legs is left in. She's sturdier for it, and it would be fiddly to cut out.
fn between_legs(her: Dancer, soles: F64) -> Picture {
  (near, far) = (her.near_leg, her.far_leg)
  [
    :patch(
      [
        at(near.end.x, soles),
        near.end,
        near.joint,
        near.root,
        far.joint,
        far.end,
        at(far.end.x, soles),
      ],
      :white,
    ),
  ]
}

// Her slipper's sole is the hinge that she stands on.
fn leg(her: Dancer, bones: Limb, foot: Span, sole: F64, stocking: Tone) -> Picture {
  (hip, knee) = (1.2 + 0.028 * her.stature, 1.2 + 0.014 * her.stature)
  (toe, heel) = (to_mm(foot.left), to_mm(foot.right))
  slipper = shapes.rounded([
    at(toe, sole),
    at(toe, sole),
    at(heel, sole),
    at(heel, sole),
    at(heel, sole + 3.2),
    at(toe + 2.2, sole + 1.6),
    at(toe, sole + 2.6),
  ])
  ankle = bones.end + at(0.4, -0.4)
  ink.seamless(
    [limb(bones.root, hip, bones.joint, knee), limb(bones.joint, knee, ankle, 1.6)],
    stocking,
  )
    + [
      :patch(slipper, :pewter),
      :line([ankle + at(-1.4, 1.2), ankle + at(1.4, 1.2)], :pewter, 0.45),
    ]
}

fn frock(her: Dancer, swing: F64) -> Picture {
  torso = her.trunk.torso
  slim = (1.7 + 0.04 * her.stature) / torso.size()
  bodice = Axes { ..torso, right: torso.right * slim }.rounded(
    "-1,0.2 1,0.2 1.05,0.75 0.6,1.06 -0.7,1.06 -1.05,0.75"
  )

  // The skirt flies out behind her, and only a little in front, where his knees are.
  (front, back) = (torso.at(slim * 0.9, 0.38), torso.at(-slim * 0.9, 0.38))
  drop = 0.27 * her.stature - 1.5
  hem_front = front + at(-2.6 + 1.4 * swing, -drop)
  hem_back = back + at(drop * (0.55 + 0.27 * swing), -drop * (0.8 - 0.17 * swing))
  var picture: Picture = [:patch(limb(torso.at(0.0, 0.9), 1.7, her.trunk.head.origin, 1.7), :white)]
  for i in 0..7 {
    picture.push(
      :patch(
        shapes.circle(hem(hem_front, hem_back, (F64(i) + 0.5) / 7.0), 1.5 + 0.008 * her.stature),
        :white,
      )
    )
  }

  var skirt: List<shapes.Point> = [
    back,
    back,
    front,
    front,
    front.mix(hem_front, 0.5) - at(0.8, 0.0),
    hem_front,
  ]
  for i in 0..=6 { skirt.push(hem(hem_front, hem_back, F64(i) / 6.0)) }
  skirt.extend([hem_back, back.mix(hem_back, 0.45) + at(1.6, 1.2)])
  picture.extend([:patch(bodice, :hatched), :patch(shapes.rounded(skirt), :mist)])
  for share in [0.25, 0.5, 0.75] {
    pleat = hem(hem_front, hem_back, share)
    picture.push(:line([front.mix(back, share).mix(pleat, 0.25), pleat], :pewter, 0.2))
  }

  picture
    + [:wash(limb(front.mix(back, 0.1), 0.9, front.mix(back, 0.9), 0.9), :slate)]
    + bow(back + at(0.6, 0.0), 2.4)
}

// A point on the hem, which sags between its ends.
fn hem(front: shapes.Point, back: shapes.Point, share: F64) -> shapes.Point {
  front.mix(back, share) - at(0.0, 0.35 * (back - front).length() * share * (1.0 - share))
}

fn bow(knot: shapes.Point, size: F64) -> Picture {
  axes = Axes(knot, size, -0.5, 1.0)
  [
    :patch(axes.rounded("0,0! -0.4,1.4 1,1.1"), :pewter),
    :patch(axes.rounded("0,0! -0.4,-1.4 1,-1.1"), :pewter),
    :patch(axes.circle(0.1, 0.0, 0.3), :slate),
  ]
}

fn head(axes: Axes, swing: F64) -> Picture {
  tied = axes.at(-0.85, 0.55)
  hang = Axes(tied, axes.size(), -0.55 - 0.4 * swing, 1.0)
  ponytail = hang.rounded("""
    -0.2,0.25 0.65,0.3 0.75,-0.6 0.45,-1.2 0.75,-1.6 0.3,-1.85 -0.25,-1.35 -0.15,-0.5
    """)
  face = axes.rounded("""
    -0.95,0.5 -0.9,-0.6 0.1,-1.12 0.85,-0.85 0.92,-0.32 1.22,-0.16 0.92,0.12 0.95,0.8 0,1.05
    """)
  hair = axes.rounded("""
    0.8,0.4 1.08,0.5 0.85,1.05 -0.4,1.25 -1.25,0.4 -0.95,-0.7 -0.35,-0.7 -0.2,-0.05 0.3,0.45
    """)
  picture: Picture = [
    :patch(ponytail, :pewter),
    :line(hang.points("0.3,-0.1 0.35,-0.6 0.18,-1.15"), :pearl, 0.25),
    :patch(face, :white),
    :patch(hair, :pewter),
    :line(axes.points("0.55,0.75 0,0.88 -0.5,0.72"), :pearl, 0.3),
    :wash(axes.circle(0.3, -0.32, 0.2), :pearl),
    :wash(axes.circle(0.58, 0.08, 0.1), :slate),
    :line(axes.points("0.48,-0.44 0.62,-0.57 0.84,-0.56"), :slate, 0.25),
  ]
  picture + bow(tied + at(0.3, 0.3), 2.3)
}

// Her arm ends in a level edge, at `hinge`, where her hand folds back toward his.
fn arm(her: Dancer, bones: Limb, hand: Span, hinge: F64, skin: Tone) -> Picture {
  (left, right) = (to_mm(hand.left), to_mm(hand.right))
  thick = 1.3 + 0.01 * her.stature
  wrist = shapes.rounded([
    at(right, hinge),
    at(right, hinge),
    at(left, hinge),
    at(left, hinge),
    at(left, hinge - 2.4),
    bones.end + at(0.0, -1.7),
    bones.end + at(0.6, 1.2),
  ])
  bare = [
    wrist,
    limb(bones.root, thick, bones.joint, thick),
    limb(bones.joint, thick, bones.end, 1.6),
  ]
  ink.seamless(bare, skin) + [:patch(shapes.circle(bones.root, thick + 0.6), :hatched)]
}

// The strap that's her hand, with its wrist on `hinge` and its fingertips in his glove.
pub fn hand(strap: Span, hinge: F64, skin: Tone) -> Picture {
  (left, right) = (to_mm(strap.left), to_mm(strap.right))
  palm = shapes.box(left, hinge - 0.2, right, hinge + to_mm(folding.her_distance))
  fingers = [0.32, 0.5, 0.68].map(share => {
    x = left + (right - left) * share
    Mark.line([at(x, hinge + 1.9), at(x, hinge + 3.2)], :pewter, 0.18)
  })

  [Mark.wash(palm, skin)] + fingers
}
