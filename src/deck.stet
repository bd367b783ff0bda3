// Makes the cards for a request.
import ./birthdays
import ./card { Card }
import ./height { Couple }
import ./request { Request }
import ./waltz { Beat }

pub fn make(wanted: Request, beats: [Beat]) -> List<Card> {
  (today, history) = (wanted.couple, wanted.history)
  beats.map(beat => {
    so_far = if wanted.is_growing {
      history[..birthdays.shown_on(beat, history.size) + 1]
    } else {
      history[..]
    }

    couple = Couple { ..today, child: so_far.last()?.height else today.child }
    card.new(couple, beat, wanted.titles[Int(beat)], so_far)
  })
}
