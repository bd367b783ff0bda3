// How a card folds.
//
// Every crease is parallel to the gutter, so each face stays parallel to the wall or to the floor.
// A place on the flat sheet is named by its level, which is how far it is above the gutter. Paper
// that ends up `height` above the floor and `depth` out from the wall was cut at level
// `height - depth`, and folding never moves it sideways.

pub type Face =
  | wall
  | floor
  | father
  | hat_strap  // from the top of his hat back to the wall
  | toe_caps   // the upright fronts of his shoes
  | shoes      // their flat tops, which she stands on
  | daughter
  | upper_hand
  | lower_hand

pub type Crease = mountain | valley

// The only places where two faces are joined. `below` and `above` are as on the flat sheet.
//
// The faces make three generations of parallelograms. The father and the hat strap span the
// gutter, the toe caps and the shoes span his heel, and the daughter and the hands span his instep.
pub table Hinge  | below: Face | above: Face | crease: Crease {
  gutter         | :floor      | :wall       | :valley
  heel           | :floor      | :father     | :valley
  hat            | :father     | :hat_strap  | :mountain
  hat_to_wall    | :hat_strap  | :wall       | :valley
  soles          | :floor      | :toe_caps   | :valley
  toes           | :toe_caps   | :shoes      | :mountain
  instep         | :shoes      | :father     | :valley
  her_feet       | :shoes      | :daughter   | :valley
  her_upper_hand | :daughter   | :upper_hand | :mountain
  his_upper_hand | :upper_hand | :father     | :valley
  her_lower_hand | :daughter   | :lower_hand | :mountain
  his_lower_hand | :lower_hand | :father     | :valley
}

pub fn Hinge.holds(self, face: Face) -> Bool { @below == face or @above == face }

// She touches nothing but his shoes and his hands, and those lead only to him.
pub proof fn she_hangs_on_him_alone(hinge: Hinge) {
  claim if hinge.holds(:daughter) {
    hinge.holds(:shoes) or hinge.holds(:upper_hand) or hinge.holds(:lower_hand)
  }

  claim if hinge.holds(:upper_hand) or hinge.holds(:lower_hand) {
    hinge.holds(:daughter) or hinge.holds(:father)
  }

  claim if hinge.holds(:shoes) {
    hinge.holds(:daughter) or hinge.holds(:father) or hinge.holds(:toe_caps)
  }
}

// Lengths here are in cells, of which a millimeter has five.
pub const cells_per_mm = 5
pub const shoe_height = 3 * cells_per_mm
pub const shoe_depth = 7 * cells_per_mm
pub const her_distance = 4 * cells_per_mm  // How far in front of him she stands.

pub const card_width = 150 * cells_per_mm

// From the gutter to the top edge of the card, and to the bottom edge.
pub const half_card = 130 * cells_per_mm
pub type Length = Int where 0 <= it <= half_card
pub type Depth = Int where 0 <= it <= half_card - shoe_depth  // His toes stay on the card.
pub type Level = Int where -half_card <= it <= half_card

// The measurements that differ from card to card: how far from the wall he stands, and the heights
// of the top of his hat and of their hands.
pub data Frame { depth: Depth, hat: Length, upper_hand: Length, lower_hand: Length }

pub type Plane = upright(depth: Int) | flat(height: Int)

pub fn Frame.plane(self, face: Face) -> Plane {
  match face {
    :wall => :upright(0)
    :floor => :flat(0)
    :father => :upright(@depth)
    :hat_strap => :flat(@hat)
    :toe_caps => :upright(@depth + shoe_depth)
    :shoes => :flat(shoe_height)
    :daughter => :upright(@depth + her_distance)
    :upper_hand => :flat(@upper_hand)
    :lower_hand => :flat(@lower_hand)
  }
}

// A place in the open card, seen from the side.
pub data Spot { height: Int, depth: Int }

// Where the paper of a face that's at this level on the sheet ends up.
pub fn Frame.spot(self, face: Face, level: Level) -> Spot {
  match @plane(face) {
    :upright(depth) => Spot { height: level + depth, depth }
    :flat(height) => Spot { height, depth: height - level }
  }
}

// The level at which a hinge is creased.
pub fn Frame.level(self, hinge: Hinge) -> Level {
  // Folding doesn't tear a hinge, as both of its faces take it to the same spot.
  claim @spot(hinge.below, result) == @spot(hinge.above, result)

  match (@plane(hinge.below), @plane(hinge.above)) {
    (:upright(depth), :flat(height)) | (:flat(height), :upright(depth)) => height - depth
    else => panic("a hinge joins an upright face and a flat one")
  }
}

// Open, every hinge is a right angle. Going up the sheet, a valley turns from flat to upright, and
// a mountain from upright to flat.
pub proof fn opens_square(frame: Frame, hinge: Hinge) {
  claim (hinge.crease == :valley) == (frame.plane(hinge.below) is :flat(_))
  claim (hinge.crease == :valley) == (frame.plane(hinge.above) is :upright(_))
}

// Whether a spot is between the covers however far the card is open, and is hidden when it's shut.
pub fn Spot.is_covered(self) -> Bool {
  @height >= 0 and @depth >= 0 and @height + @depth <= half_card
}

// A card that's partly open has its wall in the direction (run, rise) from the gutter, where that's
// `unit` long. These give a spot's distances along the floor and above it, times `unit`.
spec fn along(spot: Spot, run: Int, unit: Int) -> Int { spot.depth * unit + spot.height * run }
spec fn above(spot: Spot, rise: Int) -> Int { spot.height * rise }

// Paper never passes through paper: at any opening between shut and spread flat, two places meet
// only if they were one place on the sheet.
pub proof fn paper_never_meets(
  frame: Frame,
  a: (Face, Level),
  b: (Face, Level),
  run: Int,
  rise: Int,
  unit: Int,
) {
  require rise > 0, unit > 0, a.1 != b.1

  spec first = frame.spot(a.0, a.1)
  spec second = frame.spot(b.0, b.1)
  claim along(first, run, unit) != along(second, run, unit)
    or above(first, rise) != above(second, rise)
}

// No face has to stretch or bend, at any opening.
pub proof fn faces_stay_rigid(
  frame: Frame,
  face: Face,
  a: Level,
  b: Level,
  run: Int,
  rise: Int,
  unit: Int,
) {
  require run * run + rise * rise == unit * unit

  spec across = along(frame.spot(face, a), run, unit) - along(frame.spot(face, b), run, unit)
  spec up = above(frame.spot(face, a), rise) - above(frame.spot(face, b), rise)
  claim across * across + up * up == (a - b) * (a - b) * unit * unit
}

// When the card is shut, a covered spot lies between the gutter and the card's edge.
pub proof fn closes_flat(spot: Spot) {
  require spot.is_covered()
  claim above(spot, 0) == 0 and 0 <= along(spot, 1, 1) <= half_card
}
