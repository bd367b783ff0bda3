// Heights for the tests and for slow/. This isn't a model: each is read by the program, as if it
// had been typed.
import ../src/height { Height, Millimeters }

pub fn typed(text: Str) -> Height { height.parse(text) else panic("{text} isn't a height") }

pub fn metric(millimeters: Millimeters) -> Height { typed("{F64(millimeters) / 10.0}cm") }

pub fn imperial(millimeters: Millimeters) -> Height { typed("{F64(millimeters) / 25.4}in") }
