// One card, in millimeters from the left end of its gutter.
import markup
import ./ballroom
import ./birthdays { Birthday }
import ./daughter
import ./diagram
import ./father
import ./film
import ./folding
import ./height { Couple }
import ./ink { Picture }
import ./inspection
import ./lines
import ./misprint { Misprint }
import ./pattern { Pattern }
import ./pencil
import ./pose { Pose }
import ./shapes
import ./sheet
import ./stage { Sizes, to_mm }
import ./titles { Title }
import ./waltz { Beat }

pub data Card {
  beat: Beat,
  pose: Pose,
  pattern: Pattern,
  title: Title,
  couple: Couple,
  history: List<Birthday>,  // Youngest first, ending with this card's. A plain card has none.
}

// Only a bug could make a flaw, since test/every_size.sh tries every card that there is.
pub fn new(
  couple: Couple,
  beat: Beat,
  take title: Title,
  take history: List<Birthday> = [],
) -> Card {
  posed = pose.new(Sizes(couple.parent.millimeters, couple.child.millimeters), beat)
  paper = sheet.cut_out(posed)
  if inspection.find_flaw(paper, posed.stance) is some(flaw) { reject(beat, flaw.message) }
  var traced = pattern.trace(paper)

  // The gutter goes on beyond the grid, to the edges of the card.
  for edit fold in traced.folds {
    if fold.span.left == paper.grid.left { fold.span.left = 0 }
    if fold.span.right == paper.grid.left + paper.grid.width {
      fold.span.right = folding.card_width
    }
  }

  // The sheet's cells can't show this, since tracing can move a cut nearer to a fold.
  if misprint.has_cut_beside_fold(traced.folds, traced.cuts) {
    reject(beat, Misprint.beside_fold.message)
  }

  Card { beat, pose: posed, pattern: traced, title, couple, history }
}

fn reject(beat: Beat, why: Str) -> never { panic("card {beat.number()} is faulty: {why}") }

fn Card.has_door(self) -> Bool { not @history.is_empty() }

// What would spoil the card if it were printed at this many times its usual size.
pub fn Card.find_misprint_at(self, scale: F64) -> Misprint? {
  misprint.find(@pattern, has_labels: @has_door(), scale: scale)
}

// If this is false, the shorter dancer is drawn larger than life.
pub fn Card.is_to_scale(self) -> Bool {
  stage.is_to_scale(@couple.parent.millimeters, @couple.child.millimeters)
}

// All that's printed in gray.
pub fn Card.artwork(self) -> Html {
  room = if @has_door() {
    ballroom.with_door(@beat, @pose.swing)
  } else {
    ballroom.with_two_windows(@beat, @pose.swing)
  }

  scene = ink.draw(film.stock() + room + @dancers())
  sizes = Sizes(@couple.parent.millimeters, @couple.child.millimeters)
  heights = pencil.draw(sizes.daughter, @history)
  measures = diagram.draw(@couple, @beat, birthdays.caption(@history))
  "{scene}{heights}{@title.draw()}{measures}{lines.key(shapes.at(116.0, -94.0))}"
}

// The dancers, on white. The hat strap isn't covered, so it blends in with the wall behind it.
fn Card.dancers(self) -> Picture {
  var picture = Picture()
  for border in @pattern.borders {
    if border.face != :hat_strap { picture.push(:wash(border.outline, :white)) }
  }

  picture += father.picture(@pose) + daughter.picture(@pose)
  picture += daughter.hand(@pose.upper_hand, to_mm(@pose.frame.level(:her_upper_hand)), :silver)
  picture += daughter.hand(@pose.lower_hand, to_mm(@pose.frame.level(:her_lower_hand)), :pearl)
  picture
}

// What to cut, fold and throw away.
pub fn Card.markings(self) -> Html {
  folds = @pattern.folds.map(
    fold => lines.fold(
      fold.hinge.crease,
      to_mm(fold.span.left),
      to_mm(fold.span.right),
      to_mm(fold.level),
    )
  )
  crosses = lines.crosses(@pattern.scraps + film.sprockets())
  edges = (film.sprockets().map(film.hole) + [film.edge()]).map(outline => shapes.closed(outline))
  "{crosses}{folds}{lines.cuts(@pattern.cuts + edges)}"
}
