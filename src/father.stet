// The father, in top hat, tailcoat and a comedian's long shoes. Every patch is part of his paper.
import ./ink { Mark, Picture, Tone }
import ./pose { Dancer, Limb, Pose }
import ./shapes { Axes, at, limb }
import ./stage { Footing, Span, Stance, to_mm }

pub fn picture(posed: Pose) -> Picture {
  him = posed.father
  floor = -to_mm(posed.stance.depth)
  arm(him, him.far_arm, posed.upper_hand, floor + to_mm(posed.frame.upper_hand))
    + shoe(posed.stance.left, floor, :pewter)
    + leg(him, him.far_leg, :hatched)
    + shoe(posed.stance.right, floor, :slate)
    + far_toe(posed.stance, floor, :pewter)
    + leg(him, him.near_leg, :pinstriped)
    + coat(him, posed.swing)
    + head(him.trunk.head)
    + hat(him.trunk.head, posed.hat, floor + to_mm(posed.frame.hat))
    + arm(him, him.near_arm, posed.lower_hand, floor + to_mm(posed.frame.lower_hand))
}

// The heel stands in his own plane. The rest comes toward us, which on the sheet is downward.
fn shoe(footing: Footing, floor: F64, leather: Tone) -> Picture {
  axes = Axes(at(to_mm(footing.ankle), floor), 1.0, 0.0, 1.0)
  upper = axes.rounded("""
    -5.4,0! 0,0! 3,-2.5 8,-7 12,-7! 22,-7! 24.2,-5.5 23.6,-1 19,-1 11,-1 6.5,1.2 3.4,4.5
    2.6,7.5 -3.6,7.5 -5.6,4
    """)
  spat = axes.rounded("-4.6,3.4! 0,2.6 5,-2.2 8.8,0! 6.3,1.4 3.4,4.5 2.6,7.5 -3.6,7.5")
  [
    :patch(upper, leather),
    :patch(spat, :pearl),
    :wash(axes.circle(2.2, 1.9, 0.35), :slate),
    :wash(axes.circle(3.7, 0.7, 0.35), :slate),
    :line(axes.points("13,-1.2 12.2,-3.6 12.6,-6.4"), :silver, 0.25),
    shine(axes),
  ]
}

// When his feet are close, the near shoe would hide the toe that her far foot stands on. So that
// toe is painted again, on top. It's not a patch, since it adds no paper.
fn far_toe(stance: Stance, floor: F64, leather: Tone) -> Picture {
  axes = Axes(at(to_mm(stance.left.ankle), floor), 1.0, 0.0, 1.0)

  // It starts where her far foot comes into view.
  start = to_mm(max(stance.left.her_foot.left, stance.right.her_foot.right))
  back = Axes(at(start, floor), 1.0, 0.0, 1.0).points("0,-1! 0,-5.5 -1.4,-7!")
  toe = shapes.rounded(back + axes.points("22,-7! 24.2,-5.5 23.6,-1 19,-1"))
  [:wash(toe, leather), shine(axes)]
}

fn shine(shoe_axes: Axes) -> Mark { :line(shoe_axes.points("17.6,-5.5 21,-5.5"), :silver, 0.6) }

fn leg(him: Dancer, bones: Limb, cloth: Tone) -> Picture {
  (hip, knee, cuff) = (1.5 + 0.048 * him.stature, 1.6 + 0.026 * him.stature, 3.1)
  thigh = (bones.joint - bones.root).normalize_or_zero().perpendicular()
  shin = (bones.end - bones.joint).normalize_or_zero().perpendicular()
  bend = thigh.mix(shin, 0.5)
  (front, back) = (bones.end + at(cuff, -0.6), bones.end + at(-cuff - 0.6, -1.0))
  outline = shapes.rounded([
    bones.root + thigh * hip + at(0.0, hip),
    bones.root + thigh * hip,
    bones.joint + bend * knee,
    front,
    front,
    back,
    back,
    bones.joint - bend * knee,
    bones.root - thigh * hip,
    bones.root - thigh * hip + at(0.0, hip),
  ])
  [:patch(outline, cloth)]
}

fn coat(him: Dancer, swing: F64) -> Picture {
  torso = him.trunk.torso

  // The tails hang from the small of his back, however he bows.
  hang = Axes(torso.at(-0.12, 0.2), torso.size(), 0.36 - 0.17 * swing, 1.0)
  tails = hang.rounded("""
    -0.13,0.1 -0.2,-0.25 -0.2,-0.7 -0.2,-0.92 -0.08,-0.95 0.14,-0.7 0.22,-0.35 0.25,0.05
    """)
  shirt = torso.rounded("""
    -0.1,0.14 0.24,0.17! 0.3,0.35 0.32,0.75 0.3,1.12 0.16,1.2! -0.07,1.2!
    """)
  jacket = torso.rounded("""
    -0.26,-0.05 0.05,0.08 0.27,0.2! 0.24,0.45 0.12,0.85 0.02,1.08 -0.11,1.12! -0.3,0.85
    -0.24,0.4
    """)
  lapel = torso.points("0.245,0.38 0.13,0.85 0,1.08 -0.02,0.88 0.06,0.84 0.03,0.78")
  tie = torso.points("0.07,1.1 0.24,0.96 0.25,1.08 0.06,0.98")
  [
    :patch(torso.circle(0.0, 0.03, 0.235), :pinstriped),
    :patch(tails, :crosshatched),
    :patch(shirt, :white),
    :patch(jacket, :crosshatched),
    :wash(lapel, :slate),
    :wash(tie, :slate),
    :wash(torso.circle(0.24, 0.76, 0.014), :slate),
    :wash(torso.circle(0.26, 0.62, 0.014), :slate),
  ]
}

fn head(axes: Axes) -> Picture {
  face = axes.rounded("""
    -1,0.7 -1.05,-0.3 -0.4,-0.95 0.3,-1.2 0.85,-1.05 0.88,-0.35 1.42,-0.32 1.2,-0.02 0.95,0.25 0.95,0.9
    0,1.1
    """)
  hair = axes.rounded("""
    -0.97,0.75 -1.02,-0.2 -0.62,-0.68 -0.45,0.1 -0.05,0.2 0.05,-0.25 0.2,0.3 0.3,0.8
    """)
  mustache = axes.rounded("0.98,-0.3 0.9,-0.62 0.5,-0.62 0.22,-0.3! 0.55,-0.44")
  [
    :patch(face, :white),
    :wash(hair, :slate),
    :patch(axes.circle(-0.26, -0.1, 0.2), :white),
    :wash(mustache, :slate),
    :wash(axes.circle(0.62, 0.1, 0.085), :slate),
    :line(axes.points("0.4,0.24 0.56,0.37 0.78,0.38"), :slate, 0.3),
    :line(axes.points("0.5,-0.7 0.64,-0.79 0.83,-0.79"), :slate, 0.25),
  ]
}

// The top of the hat is level, since the strap that holds him up is hinged there.
fn hat(axes: Axes, crown: Span, top: F64) -> Picture {
  (back, front) = (axes.at(-0.88, 0.66), axes.at(0.8, 0.66))
  (top_back, top_front) = (at(to_mm(crown.left), top), at(to_mm(crown.right), top))
  band: List<shapes.Point> = [back, front, front.mix(top_front, 0.36), back.mix(top_back, 0.36)]
  [
    :patch([back, front, top_front, top_back], :slate),
    :wash(band, :silver),
    :line(
      [front.mix(top_front, 0.5) - at(1.4, 0.0), front.mix(top_front, 0.8) - at(1.4, 0.0)],
      :silver,
      0.6,
    ),
    :patch(limb(axes.at(-1.12, 0.72), 1.4, axes.at(1.05, 0.72), 1.4), :slate),
  ]
}

// The glove ends in a level edge, at `hinge`, where her hand is joined to it.
fn arm(him: Dancer, bones: Limb, hand: Span, hinge: F64) -> Picture {
  (shoulder, elbow) = (1.2 + 0.026 * him.stature, 1.4 + 0.014 * him.stature)
  (left, right) = (to_mm(hand.left), to_mm(hand.right))
  glove = shapes.rounded([
    at(left, hinge),
    at(left, hinge),
    at(right, hinge),
    at(right, hinge),
    at(right + 0.4, hinge + 3.2),
    at(left + 1.0, hinge + 4.6),
    bones.end + at(-0.6, 1.8),
    bones.end + at(-0.6, -1.8),
  ])
  cuff = bones.end.mix(bones.joint, 0.1)
  [
    :patch(glove, :white),
    :patch(limb(bones.joint, elbow - 0.2, bones.end, 1.75), :white),
    :patch(limb(bones.joint, elbow, cuff, 1.8), :slate),
    :patch(limb(bones.root, shoulder, bones.joint, elbow), :slate),
  ]
}
