// How the two of them hold themselves on each beat. Points are millimeters on the flat sheet, where
// each dancer is as far below their true height as they stand out from the wall.
import ./folding { Frame, Length }
import ./shapes { Axes, Point, at }
import ./stage { Sizes, Span, Stance, to_cells, to_mm }
import ./waltz { Beat }

// An arm or a leg, from the body outward.
pub data Limb { root: Point, joint: Point, end: Point }

// The torso's axes are at the hips, with the shoulders at (0, 1). The head's are at its center, in
// units of its radius.
pub data Trunk { torso: Axes, head: Axes }

pub data Dancer {
  stature: F64,
  trunk: Trunk,
  near_leg: Limb,
  far_leg: Limb,
  near_arm: Limb,
  far_arm: Limb,
}

pub data Pose {
  father: Dancer,
  daughter: Dancer,
  stance: Stance,
  frame: Frame,
  hat: Span,
  upper_hand: Span,
  lower_hand: Span,
  swing: F64,  // How far to the right loose cloth and hair have flown, from -1 to 1.
}

// A waltz sinks on the first beat of the bar, swings through the second and rises on the third.
// `weight` is how far the hips are toward his left foot, and `sway` tips the couple to the right.
data Motion { sink: F64, weight: F64, sway: F64, swing: F64 }

table motion(beat: Beat) -> Motion {
  :one   => Motion { sink: 1.0, weight: 0.75, sway: 0.10, swing: -0.6 }
  :two   => Motion { sink: 0.4, weight: 0.5, sway: 0.14, swing: 0.3 }
  :three => Motion { sink: 0.0, weight: 0.5, sway: 0.02, swing: 1.0 }
  :four  => Motion { sink: 1.0, weight: 0.15, sway: -0.10, swing: 0.6 }
  :five  => Motion { sink: 0.4, weight: 0.4, sway: -0.14, swing: -0.3 }
  :six   => Motion { sink: 0.0, weight: 0.5, sway: -0.02, swing: -1.0 }
}

const hand_width = 22  // In cells.

pub fn new(sizes: Sizes, beat: Beat) -> Pose {
  stance = stage.stance(sizes, beat)
  moving = motion(beat)
  (his_size, her_size) = (F64(sizes.father) / 2.0, F64(sizes.daughter) / 2.0)
  his_floor = -to_mm(stance.depth)
  her_floor = his_floor - to_mm(folding.her_distance)

  // This is 1 when he towers over her, 0 when they're level, and -1 when she towers over him.
  gap = (his_size - her_size) / 60.0

  his_ankles = [stance.right, stance.left].map(shoe => at(to_mm(shoe.ankle), his_floor + 6.0))
  her_ankles = [stance.right, stance.left].map(shoe => at(middle(shoe.her_foot), her_floor + 5.5))
  his = his_trunk(his_size, his_ankles[0].mix(his_ankles[1], moving.weight), gap, moving)
  hers = her_trunk(her_size, her_ankles[0].mix(her_ankles[1], moving.weight), gap, moving)

  // Their hands meet between their shoulders, nearer to whoever has the shorter arms.
  his_shoulder = his.shoulder() - at(0.0, his_floor)
  her_shoulder = hers.shoulder() - at(0.0, her_floor)
  (upper, lower) = hands(her_shoulder, his_shoulder, her_size / (her_size + his_size), gap, moving)
  frame = Frame {
    depth: stance.depth,
    hat: length(his.head.origin.y - his_floor + his.head.size() * 2.2),
    upper_hand: length(upper.y),
    lower_hand: length(lower.y),
  }

  // His hand is above its hinge, and hers is below. The less they reach down and up, the further to
  // the side their wrists have to be, to keep clear of the strap between.
  steep = max(gap, 0.0).sqrt()
  his_wrist = at(-3.8 + 1.8 * steep, his_floor + 2.4 + 1.6 * steep)
  her_wrist = at(3.0 - 2.2 * steep, her_floor - 2.0 - 0.6 * steep)
  (his_arm, her_arm) = (0.33 * his_size, 0.33 * her_size)
  his_leg = 0.485 * his_size - 3.5
  her_leg = (hers.torso.origin - her_ankles[0].mix(her_ankles[1], 0.5)).length() + 0.5 * moving.sink
  Pose {
    father: Dancer {
      stature: his_size,
      trunk: his,
      near_leg: reach(his.torso.origin, his_ankles[0], his_leg, 0.7),
      far_leg: reach(his.torso.origin, his_ankles[1], his_leg, 0.7),
      near_arm: reach(his.shoulder(), lower + his_wrist, his_arm, -0.75),
      far_arm: reach(his.shoulder(), upper + his_wrist, his_arm, -0.45),
    },
    daughter: Dancer {
      stature: her_size,
      trunk: hers,
      near_leg: reach(hers.torso.origin, her_ankles[0], her_leg, -0.5),
      far_leg: reach(hers.torso.origin, her_ankles[1], her_leg, -0.5),
      near_arm: reach(hers.shoulder(), lower + her_wrist, her_arm, 0.6),
      far_arm: reach(hers.shoulder(), upper + her_wrist, her_arm, 0.35),
    },
    stance,
    frame,
    hat: span(his.head.at(-0.1, 1.3).x, to_cells(his.head.size() * 1.6)),
    upper_hand: span(upper.x, hand_width),
    lower_hand: span(lower.x, hand_width),
    swing: moving.swing,
  }
}

// The smaller she is, the further he bows, with his hips back to balance it.
fn his_trunk(size: F64, ankles: Point, gap: F64, moving: Motion) -> Trunk {
  bow = 0.25 * max(gap, 0.0) * max(gap, 0.0) + 0.4 * max(gap, 0.0) - 0.1
  hips = ankles + at(-5.5 - 14.0 * max(bow, 0.0), (0.48 - 0.035 * moving.sink) * size - 4.5)
  torso = Axes(hips, 0.29 * size, bow + moving.sway, 1.0)
  radius = 2.6 + 0.045 * size
  center = torso.at(0.06, 1.0) + torso.up.normalize_or_zero() * (0.04 * size + radius)
  Trunk { torso, head: Axes(center, radius, 0.1 + 0.25 * gap + 0.5 * moving.sway, 1.0) }
}

// She leans back from his hands and looks up at him, until she's the one who has to bow.
fn her_trunk(size: F64, ankles: Point, gap: F64, moving: Motion) -> Trunk {
  bow = 0.4 * min(gap, 0.0) * min(gap, 0.0) - 0.16
  radius = 3.4 + 0.035 * size
  body = size - 2.0 * radius - 1.6  // From her soles to her shoulders.
  hips =
    ankles + at(2.0 + 0.04 * size + 14.0 * max(bow, 0.0), (0.66 - 0.025 * moving.sink) * body - 2.5)
  torso = Axes(hips, 0.34 * body, bow - moving.sway, -1.0)
  center = torso.at(0.0, 1.0) + torso.up.normalize_or_zero() * (1.6 + radius)
  Trunk { torso, head: Axes(center, radius, -0.5 * gap - 0.5 * moving.sway, -1.0) }
}

fn Trunk.shoulder(self) -> Point { @torso.at(0.0, 0.92) }

// The upper hands and the lower, by their true heights. They're set across the line between the
// shoulders, so that the two pairs of arms run side by side and never cross.
fn hands(hers: Point, his: Point, share: F64, gap: F64, moving: Motion) -> (Point, Point) {
  level = 1.0 - gap.abs()
  center = at(
    hers.mix(his, 0.5).x + 0.5 + 1.5 * max(gap, 0.0),
    hers.mix(his, share).y - 5.0 * level - 1.5 * moving.sink,
  )
  apart = at(4.2 * max(gap, 0.0), 7.0 + 2.0 * level)
  (center + apart, center - apart)
}

fn reach(root: Point, end: Point, bones: F64, bend: F64) -> Limb {
  Limb { root, joint: shapes.joint(root, end, bones, bend), end }
}

pub fn middle(stretch: Span) -> F64 { to_mm(stretch.left + stretch.right) / 2.0 }

fn span(center: F64, width: Int) -> Span {
  left = to_cells(center) - width / 2
  Span { left, right: left + width }
}

fn length(mm: F64) -> Length {
  Length.of(to_cells(mm)) else panic("the dancers fit on the card")
}
