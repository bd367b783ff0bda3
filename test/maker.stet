// Makes a printed card on the workbench, and holds it to the rules in NOTES.md.
import ./printer { Mark, Page, Point, at, black, white }
import ./reader { Card, Fault, check }
import ./workbench { Joint, Printout }

// The figures in an open card, in millimeters. He's measured from the floor, and she from his
// shoes.
pub data Figures { his_hat: F64, her_top: F64, her_upper_hand: F64, near: Footing, far: Footing }

// Where a shoe's heel is printed, from the card's left edge, and her slipper, from that heel.
pub data Footing { heel: F64, slipper: F64 }

// Cuts out a card of any size.
pub fn cut(card: Card) -> Printout {
  printout = workbench.lay_out(card)

  // It's one piece, and still is if the knife takes 1.2 mm off each side of every line. With the
  // line itself that parts a strip of 2.5 mm, which a shrunken card may have, so there it's 1.1 mm.
  kerf = if reader.scale_of(card.frame) < 1.0 { 11 } else { 12 }
  check(printout.count_pieces(0) == 1, "it falls into pieces")
  check(printout.count_pieces(kerf) == 1, "it has a thin neck")
  check(workbench.narrowest_bridge(card.cuts) >= 2.4, "it has a thin bridge")
  check(printout.longest_point(5) <= 15, "it has a barb")
  check(printout.has_roomy_scraps(12), "a scrap is too thin to cut out")
  check(workbench.longest_cut_beside_fold(card) <= 3.0, "a cut runs alongside a fold")
  printout
}

// Cuts out a card of the usual size, and folds it.
pub fn make(card: Card) -> Figures {
  printout = cut(card)
  joints = printout.joints()
  gutter = joints.first_where(joint => joint.fold.left == 0) else fail Fault { what: "no gutter" }
  (wall, floor) = (gutter.upper, gutter.lower)
  (some(shut), some(open)) = (
    workbench.fold_up(joints, floor, 2),
    workbench.fold_up(joints, floor, 1),
  ) else fail Fault { what: "it tears" }
  check(open.size == 9, "it hasn't nine faces")
  check(open[wall].at(0) == (0, 1300), "it doesn't open square")
  for joint in joints {
    (depth, height) = open[joint.upper].at(joint.fold.y)
    check(depth >= 0 and height >= 0, "it passes through its cover")
    check(0 <= shut[joint.upper].at(joint.fold.y).0 <= 1300, "it pokes out when it's shut")
  }

  // He's the upright that's nearest to the wall, and she's the one that doesn't touch the floor.
  uprights = open.keys().filter(panel => open[panel].way == (0, -1) and panel != wall)
  him = uprights.min_by(panel => open[panel].origin.0) else fail Fault { what: "there's no father" }
  [her] = uprights.filter(panel => not neighbors(joints, panel).has(floor))
    else fail Fault { what: "there isn't one daughter" }
  check(neighbors(joints, him).has(floor), "he doesn't stand on the floor")
  check(neighbors(joints, her).size == 3, "she isn't held in three places")
  for link in neighbors(joints, her) {
    check(
      neighbors(joints, link).has(him) and link != floor and link != wall,
      "something other than him holds her up",
    )
  }

  // The lowest of the three is his shoes, 3 mm off the floor.
  check(
    neighbors(joints, her).map(link => open[link].origin.1).min() == 30,
    "she isn't on his shoes",
  )

  [hat] = neighbors(joints, him)
      .filter(panel => panel != floor and neighbors(joints, wall).has(panel))
    else fail Fault { what: "he isn't held up by one strap" }
  soles = joints.first_where(joint => joint.upper == her) else panic("she's on his shoes")
  (near, far) = find_feet(card, soles.fold)
  hand = neighbors(joints, her).map(link => open[link].origin.1).max() else panic("she has three")
  Figures {
    his_hat: F64(open[hat].origin.1) / 10.0,
    her_top: F64(open[her].at(soles.top).1 - 30) / 10.0,
    her_upper_hand: F64(hand - 30) / 10.0,
    near,
    far,
  }
}

// His shoes share one fold, so only the picture can put each of her feet on its own shoe. This
// looks a millimeter above the fold that she stands on for two slippers, and as far below it for
// the shoes.
fn find_feet(card: Card, fold: workbench.Fold) -> (Footing, Footing) {
  [from, to] = [fold.left, fold.right].map(
    x => at(card.frame.left + F64(x) / 10.0, card.frame.top + F64(fold.y) / 10.0)
  ) else panic("a fold has two ends")
  page = card.page.around(printer.bounds([from, to]).widened(1.5))
  var shoes = List<Mark>(), feet = List<Footing>()
  for sole in reader.along(from, to, 0.1).chunks_by(point => page.mark_at(point - at(0.0, 1.0))) {
    slipper = page.marks[page.mark_at(sole[0] - at(0.0, 1.0)) else continue]
    if sole.size < 30 or slipper.paint == white or slipper.paint == black { continue }
    check(slipper.bounds.bottom.is_near(from.y, 0.02), "her sole isn't on the fold")
    shoe = shoe_under(page, sole) else fail Fault { what: "her foot isn't on just one shoe" }
    check(shoe.bounds.right - slipper.bounds.left < 10.0, "her foot isn't on his toe")
    feet.push(Footing {
      heel: (shoe.bounds.left - card.frame.left).round_to(2),
      slipper: (slipper.bounds.left - shoe.bounds.left).round_to(2),
    })

    shoes.push(shoe)
  }

  check(shoes.size == 2, "she hasn't two feet")
  check(shoes[0].paint != shoes[1].paint, "her feet seem to be on the same shoe")
  check(feet[0].slipper == feet[1].slipper, "one foot has slid along its shoe")
  (feet[0], feet[1])
}

// The shoe whose leather shows under all of a sole, leaving out a fifth of a millimeter at each
// end.
fn shoe_under(page: Page, sole: [Point]) -> Mark? {
  below = sole[2..sole.size - 2].map(point => point + at(0.0, 1.0))
  copy page.marks.last_where(mark => {
    25.0 < mark.bounds.right - mark.bounds.left < 32.0
      and below.all(point => mark.covers(point) and page.paint_at(point) == mark.paint)
  })
}

// How near to scale the cut figures are, as README.md has it. The heights can be in any one unit.
pub fn Figures.check_scale(self, parent: Int, child: Int) {
  [his, hers] = [parent, child].map(own => max(90.0 * F64(own) / F64(max(parent, child)), 30.0))
    else panic("there are two")
  check(his - 6.5 <= @his_hat <= his + 9.0, "his hat is at {@his_hat} mm, for a height of {his}")
  is_hand_highest = @her_top - @her_upper_hand <= 0.5
  check(
    hers - 3.0 <= @her_top <= hers + if is_hand_highest { 7.5 } else { 3.0 },
    "her top is at {@her_top} mm, for a height of {hers}",
  )
}

fn neighbors(joints: [Joint], panel: i32) -> List<i32> {
  var found = List<i32>()
  for joint in joints {
    if joint.upper == panel { _ = found.push_unique(joint.lower) }
    if joint.lower == panel { _ = found.push_unique(joint.upper) }
  }

  found
}
