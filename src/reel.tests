// The rules in NOTES.md, tried on the finished SVG.
import ./birthdays { Birthday }
import ./height { Couple, Millimeters }
import ./stage
import ./titles
import ./waltz { Beat }
import ../test/door_reader
import ../test/heights { imperial, metric }
import ../test/maker
import ../test/printer { Bounds, Point }
import ../test/reader { Fault }
import ../test/workbench

fn card_for(parent: Millimeters, child: Millimeters, beat: Beat) -> Card {
  couple = Couple { parent: metric(parent), child: metric(child) }
  card.new(couple, beat, titles.compose("May I have this dance?")[Int(beat)])
}

fn printed(parent: Millimeters, child: Millimeters, beat: Beat) -> Text {
  strip([card_for(parent, child, beat)])
}

fn make_card(parent: Millimeters, child: Millimeters, beat: Beat) {
  figures = maker.make(reader.read_card(printed(parent, child, beat)))
  expect figures.check_scale(parent, child) succeeds
}

test "a five-year-old's six cards can be cut and folded" {
  set_time_limit(120s)
  make_card(1800, 1050, each(Beat.all))
}

test "so can the cards for a toddler, a grown daughter and the furthest limits" {
  set_time_limit(120s)
  (parent, child) = each((1950, 750), (1700, 1700), (1500, 1900), (3000, 300), (300, 3000))
  make_card(parent, child, each(Beat.one, Beat.three))
}

test "where his paper meets hers beside their hands, there's no barb to cut round" {
  (child, beat) = each((600, Beat.four), (1560, Beat.one))
  expect workbench.lay_out(reader.read_card(printed(1800, child, beat))).longest_point(5) <= 15
}

test "his nose isn't joined to his sleeve by a thread of paper" {
  cuts = reader.read_card(printed(1800, each(1760, 1780), :two)).cuts
  expect workbench.narrowest_bridge(cuts) >= 2.4
}

test "neither her hem nor his coattail is cut alongside the middle fold" {
  (child, beat) = each((1050, Beat.one), (1320, Beat.two), (1190, Beat.four))
  expect workbench.longest_cut_beside_fold(reader.read_card(printed(1800, child, beat))) <= 3.0
}

test "from card to card, the shoe that's called moves, the other stays, and her feet go with them" {
  set_time_limit(120s)
  cards = Beat.all.map(beat => maker.make(reader.read_card(printed(1800, 750, beat))))

  // We see his right side, so his left shoe is the far one. Forward goes right, and so does a step
  // to his left.
  for i, (far, near) in [(1, 0), (0, 1), (-1, 0), (0, -1), (-1, 0), (0, 1)] {
    (now, before) = (cards[i], cards[(i + 5) % 6])
    expect direction(before.far.heel, now.far.heel) == far
    expect direction(before.near.heel, now.near.heel) == near
    expect now.far.slipper == before.far.slipper and now.near.slipper == before.near.slipper
  }
}

fn direction(from: F64, to: F64) -> Int {
  if to == from { 0 } else if to > from { 1 } else { -1 }
}

test "a small child's raised hand is cut well above her height to scale" {
  (child, to_scale, cut) = each((750, 37.5, 43.4), (600, 30.0, 36.8))
  figures = maker.make(reader.read_card(printed(1800, child, :six)))
  expect figures.her_top == cut and figures.her_upper_hand == cut and cut > to_scale + 5.0
  expect figures.check_scale(child, 1800) fails Fault { .. }
}

test "the strip is the six cards, edge to edge and in order, each as it's printed alone" {
  set_time_limit(120s)
  cards = Beat.all.map(beat => card_for(1800, 1050, beat))
  in_strip = reader.read_cards(strip(cards))
  expect in_strip.map(one => one.frame)
    == [5.0, 155.0, 305.0, 455.0, 605.0, 755.0].map(left => Bounds {
      left,
      top: 5.0,
      right: left + 150.0,
      bottom: 265.0,
    })

  for i, one in in_strip {
    alone = reader.read_card(strip(cards[i..i + 1]))
    expect workbench.lay_out(one) == workbench.lay_out(alone)
    expect one.page.labels.map(label => label.words) == alone.page.labels.map(label => label.words)
  }
}

test "a card that's out of place in the strip would be noticed" {
  svg = strip([card_for(1800, 1050, :one), card_for(1800, 1050, :two)])
  (place, what) = each(
    ("translate(154 135)", "two cards overlap"),
    ("translate(155 140)", "a card is where a printer can't reach"),
  )
  expect reader.read_cards(svg.replace("translate(155 135)", place)) fails Fault { what }
}

test "a fold that's marked the wrong way would be noticed" {
  var joints = workbench.lay_out(reader.read_card(printed(1800, 1050, :one))).joints()
  floor = joints[0].lower
  expect workbench.fold_up(joints, floor, 1) is not none
  for i in 0..joints.size {
    var wrong = copy joints
    wrong[i].fold.is_valley = not wrong[i].fold.is_valley
    expect workbench.fold_up(wrong, floor, 1) is none
  }
}

test "a missing cut, cross or fold would be noticed" {
  set_time_limit(120s)
  var spoiled = reader.read_card(printed(1800, 1050, :one))
  what = match each("cut", "cross", "fold") {
    "cut" => {
      _ = spoiled.cuts.remove(0)
      "it tears"
    }
    "cross" => {
      _ = spoiled.crosses.remove(0)
      "it falls into pieces"
    }
    else => {
      _ = spoiled.creases.pop()
      "it tears"
    }
  }

  expect maker.make(spoiled) fails Fault { what }
}

test "a foot that's printed on the wrong shoe would be noticed" {
  closed = card_for(1800, 1050, :three)
  var spoiled = reader.read_card(strip([closed]))
  soles = 135.0 - stage.to_mm(closed.pose.frame.level(:soles))
  far_toe = spoiled.page.marks.find_last_where(mark => mark.bounds.bottom.is_near(soles, 0.01))
    else panic("the far toe is the last thing that's drawn down to his soles")
  _ = spoiled.page.marks.remove(far_toe)
  expect maker.make(spoiled) fails Fault { what: "her foot isn't on just one shoe" }
}

test "ink that would mislead a person would be noticed" {
  (good, bad, what) = each(
    (" stroke-linecap=\"round\"", "", "the key's mountain fold is wrong"),
    (">valley fold<", ">fold<", "the key has no valley fold"),
    (">cut<", ">mountain fold<", "the key has no cut"),
    ("dasharray=\"0 1.", "dasharray=\"0 0.", "a black line can't be made out"),
    ("\"#fff\" stroke-width=\".8\"", "\"none\"", "a black line can't be made out"),
    ("\"#fff\" stroke-width=\"1.1\"", "\"none\"", "a black line can't be made out"),
    (
      "</svg>",
      "<rect width='20' height='140' fill='#fff'/></svg>",
      "a black line can't be made out",
    ),
  )
  expect reader.read_card(printed(1800, 1050, :one).replace(good, bad)) fails Fault { what }
}

test "black is for cuts and folds alone, and everything else is a gray that's well short of it" {
  svg = printed(1800, 1050, :one)
  for element in svg.split('<') {
    is_line = ["cut", "mountain", "valley"].any(class => element.contains("class=\"{class}\""))
    expect element.contains("#000") == is_line
    if element.starts_with("path") or element.starts_with("text") {
      expect element.contains("fill=")
    }

    for color in element.replace("'", "\"").split_text("=\"#").list()[1..] {
      digits = color.cut('"').0
      expect is_line or (digits[0] >= '6' and digits == digits[..digits.size / 3].repeat(3))
    }
  }
}

// The ages end at 99, and the heights are in feet and inches, which makes the longest labels.
fn birthday_card(parent: Millimeters, heights: [Millimeters], beat: Beat) -> Card {
  history = List.filled_by(heights.size, i => Birthday {
    age: 100 - heights.size + i,
    height: imperial(heights[i]),
  })

  couple = Couple { parent: metric(parent), child: history[history.size - 1].height }
  card.new(couple, beat, titles.compose("")[Int(beat)], history)
}

// Holds a card to the rules for birthdays. The heights are in order, ending with today's.
fn check_birthdays(parent: Millimeters, heights: [Millimeters], beat: Beat) {
  today = heights[heights.size - 1]
  one = reader.read_card(strip([birthday_card(parent, heights, beat)]))
  stature = max((180.0 * F64(today) / F64(max(parent, today))).round() / 2.0, 30.0)
  readings = door_reader.read(one)
  expect readings.size == heights.size
  for i, reading in readings {
    inches = (10 * heights[i] + 127) / 254
    expect reading.words
      == "{100 - heights.size + i} · {inches / 12} ft {inches % 12} in".replace(" 0 ft", "")
    expect reading.height.is_near(3.0 + stature * F64(heights[i]) / F64(today), 0.011)
  }

  plain = reader.read_card(printed(parent, today, beat))
  expect one.cuts == plain.cuts and one.creases == plain.creases and one.crosses == plain.crosses
}

test "nineteen marks are true and can be read, however they crowd, and change no cut or fold" {
  set_time_limit(120s)

  // The first is the card whose ponytail comes nearest to the door.
  (parent, youngest, step, today) = each(
    (2718, 2718, 0, 2718),
    (3000, 300, 0, 300),
    (300, 300, 0, 3000),
    (300, 300, 150, 3000),
    (2000, 300, 10, 500),
    (1800, 1040, 1, 1060),
    (1650, 500, 70, 1700),
  )
  heights = List.filled_by(19, i => Millimeters(if i < 18 { youngest + step * i } else { today }))
  check_birthdays(parent, heights, :two)
}

type Earlier = List<Millimeters> where it.size <= 18

test "so it is for any heights" (
  parent: Millimeters,
  first: Millimeters,
  more: Earlier,
  beat: Beat,
) {
  set_time_limit(120s)
  check_birthdays(parent, (more + [first]).sorted(), beat)
}

test "a door frame that would mislead a person would be noticed" {
  (good, bad, what) = each(
    ("font-size=\"2.6\"", "font-size=\"2.4\"", "a label is too small"),
    ("y=\"-54.65\"", "y=\"-52.65\"", "two labels overlap"),
    ("x=\"135.5\"", "x=\"125.5\"", "a label isn't on blank paper"),
    ("x=\"135.5\"", "x=\"134.5\"", "a label hasn't one line to its mark"),
    ("M141.3,-52 145.1,-52", "M141.3,-53 145.1,-53", "a label's line leads to no mark"),
    ("stroke-width='0.28'", "stroke-width='0.4'", "a line isn't in plain pencil"),
    ("y=\"-51.15\"", "y=\"51.15\"", "a mark has no label"),
  )
  svg = strip([birthday_card(1800, [980, 1050], :one)])
  expect door_reader.read(reader.read_card(svg.replace(good, bad))) fails Fault { what }
}

test "so would a cut beside a label" {
  var spoiled = reader.read_card(strip([birthday_card(1800, [980, 1050], :one)]))
  spoiled.page.marks += printer.print(
    `<path d="M126,70 126,90" fill="none" stroke="#000" stroke-width=".4"/>`
  ).marks
  expect door_reader.read(spoiled) fails Fault { what: "a cut or a fold is near a label" }
}

test "all the ink scales with the sheet, and reads as it did" {
  set_time_limit(120s)
  scale = each(0.97, 1.22, 2.64)
  cards = [birthday_card(1800, [980, 1050], :six)]
  (usual, scaled) = (reader.read_card(strip(cards)), reader.read_card(strip(cards, scale)))
  expect is_scaled([scaled.page.size], [usual.page.size], scale)

  expect scaled.page.marks.size == usual.page.marks.size
  for i, mark in scaled.page.marks {
    expect is_scaled(mark.points, usual.page.marks[i].points, scale)
  }

  expect scaled.page.labels.map(label => (label.words, (label.size / scale).round_to(2)))
    == usual.page.labels.map(label => (label.words, label.size))
  expect scaled.creases.map(fold => fold.is_valley) == usual.creases.map(fold => fold.is_valley)
  expect scaled.cuts.size == usual.cuts.size and is_scaled(scaled.crosses, usual.crosses, scale)
  expect door_reader.read(scaled).map(reading => (reading.height / scale).round_to(1))
    == [52.0, 55.5]
}

fn is_scaled(points: [Point], usual: [Point], scale: F64) -> Bool {
  points.size == usual.size
    and List
      .filled_by(usual.size, i => points[i] - usual[i] * scale)
      .all(off => off.length() < 1e-6)
}

test "a card that passes at another size can be cut by hand at that size" {
  set_time_limit(120s)
  (child, beat, scale) = each(
    (1050, Beat.one, 0.78),
    (1050, Beat.five, 0.85),
    (730, Beat.four, 0.95),
    (1230, Beat.two, 1.12),
    (1280, Beat.one, 2.64),
  )
  one = card_for(1800, child, beat)
  expect one.find_misprint_at(scale) is none
  expect maker.cut(reader.read_card(strip([one], scale))) succeeds
}

test "a card is too thin just when a ruler finds under 2.5 mm between two cuts" {
  (scale, is_thin) = each((0.76, true), (0.77, false))
  one = card_for(1800, 1050, :five)
  expect (workbench.narrowest_bridge(reader.read_card(strip([one], scale)).cuts) < 2.5) == is_thin
  expect one.find_misprint_at(scale) == if is_thin { :too_thin } else { none }
}

test "a cut can come to run alongside a fold, in a smaller card or a larger one" {
  // The last is too near only once its cut has been rounded for the file.
  (child, beat, scale) =
    each((1470, Beat.three, 0.95), (1230, Beat.two, 1.15), (1080, Beat.four, 0.8))
  one = card_for(1800, child, beat)
  expect workbench.longest_cut_beside_fold(reader.read_card(strip([one], scale))) > 3.0
  expect one.find_misprint_at(scale) == :beside_fold
}

test "the sturdiest card shrinks until its lines are too faint" {
  one = card_for(1140, 1800, :six)
  expect one.find_misprint_at(0.75) is none and one.find_misprint_at(0.74) == :faint_lines
  expect maker.cut(reader.read_card(strip([one], 0.75))) succeeds
  expect reader.read_card(strip([one], 0.74)) fails Fault { what: "the key's cut is wrong" }
}

test "the door frame's labels can be read at 97%, and not below" {
  one = birthday_card(1800, [1050], :one)
  expect one.find_misprint_at(0.97) is none and one.find_misprint_at(0.96) == :small_labels
  expect door_reader.read(reader.read_card(strip([one], 0.97))).size == 1
  expect door_reader.read(reader.read_card(strip([one], 0.96))) fails Fault {
    what: "a label is too small",
  }
}
