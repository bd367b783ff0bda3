// The box step, as the father dances it. The box is four paces by three, so its diagonal is five,
// and every distance is a whole number of paces.
import ./height { Millimeters }

pub type Foot = left | right

// How far a foot is from where it began, in paces forward and to his right.
pub data Place { forward: Paces, aside: Paces }
pub type Paces = Int where 0 <= it <= 5

pub table Beat | count: Str | call: Str           | moves: Foot | paces: Paces {
  one          | "one"      | "left foot forward" | :left       | 4
  two          | "two"      | "right foot aside"  | :right      | 5
  three        | "three"    | "left foot closes"  | :left       | 3
  four         | "four"     | "right foot back"   | :right      | 4
  five         | "five"     | "left foot aside"   | :left       | 5
  six          | "six"      | "right foot closes" | :right      | 3
}

// Where a foot is once the beat has been danced.
pub table place(beat: Beat, foot: Foot) -> Place {
  :one or :two    | :left  => Place { forward: 4, aside: 0 }
  :three or :four | :left  => Place { forward: 4, aside: 3 }
  :five or :six   | :left  => Place { forward: 0, aside: 0 }
  :two or :three  | :right => Place { forward: 4, aside: 3 }
  :four or :five  | :right => Place { forward: 0, aside: 3 }
  :six or :one    | :right => Place { forward: 0, aside: 0 }
}

// The dance goes round, so the beat before the first is the last.
pub fn Beat.previous(self) -> Beat { Beat.all[(Int(self) + 5) % 6] }

pub fn Beat.number(self) -> Int { Int(self) + 1 }

// On each beat one foot stays put, and the other goes as far as the table says.
pub proof fn steps_are_measured(beat: Beat, foot: Foot) {
  spec forward = place(beat, foot).forward - place(beat.previous(), foot).forward
  spec aside = place(beat, foot).aside - place(beat.previous(), foot).aside
  spec paces = if foot == beat.moves { beat.paces } else { 0 }
  claim forward * forward + aside * aside == paces * paces
}

// He steps a sixth of his height, which is four paces, unless that's more than her legs can follow.
// The heights can be in any unit, and the pace is in 120ths of it.
pub fn pace(parent: Int, child: Int) -> Int { min(5 * parent, 8 * child) }

pub fn pace_in_mm(parent: Millimeters, child: Millimeters) -> F64 {
  F64(pace(parent, child)) / 120.0
}

// How many millimeters she has been carried by the end of a beat. She's midway between her feet,
// so she goes half as far as the foot that moves.
pub fn carried(parent: Millimeters, child: Millimeters, through: Beat) -> F64 {
  paces = Beat.all[..through.number()].sum(beat => Int(beat.paces))
  F64(paces) / 2.0 * pace_in_mm(parent, child)
}
