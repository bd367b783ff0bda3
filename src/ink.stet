// Pictures, and how they're written as SVG. A picture is all in silver grays and hatching, since
// black is kept for the lines that are cut and folded.
import markup
import ./shapes { Outline, Point }

pub table Tone | paint: Literal {
  white        | "#fff"
  pearl        | "#e6e6e6"
  silver       | "#c2c2c2"
  pewter       | "#969696"
  slate        | "#666"
  mist         | "url(#mist)"
  hatched      | "url(#hatched)"
  crosshatched | "url(#crosshatched)"
  pinstriped   | "url(#pinstriped)"
}

pub const hatchings: Html = """
  <pattern id="mist" width="1.1" height="1.1" patternUnits="userSpaceOnUse" patternTransform="rotate(35)">
  <path d="M0 0h1.1v1.1H0z" fill="#fff"/><path d="M.55 0v1.1" fill="none" stroke="#c2c2c2" stroke-width=".2"/></pattern>
  <pattern id="hatched" width=".8" height=".8" patternUnits="userSpaceOnUse" patternTransform="rotate(-40)">
  <path d="M0 0h.8v.8H0z" fill="#e6e6e6"/><path d="M.4 0v.8" fill="none" stroke="#969696" stroke-width=".22"/></pattern>
  <pattern id="crosshatched" width=".7" height=".7" patternUnits="userSpaceOnUse" patternTransform="rotate(40)">
  <path d="M0 0h.7v.7H0z" fill="#aaa"/><path d="M.35 0v.7M0 .35h.7" fill="none" stroke="#666" stroke-width=".2"/></pattern>
  <pattern id="pinstriped" width=".9" height=".9" patternUnits="userSpaceOnUse">
  <path d="M0 0h.9v.9H0z" fill="#c2c2c2"/><path d="M.45 0v.9" fill="none" stroke="#808080" stroke-width=".25"/></pattern>
  """

pub type Mark =
  | wash(Outline, Tone)   // a filled shape
  | patch(Outline, Tone)  // a filled shape with a fine edge
  | line(List<Point>, Tone, width: F64)

// Later marks cover earlier ones.
pub type Picture = List<Mark>

pub fn patches(picture: [Mark]) -> List<Outline> {
  picture.filter_map(mark => if mark is :patch(outline, _) { outline } else { none })
}

// Patches that overlap, with no edges drawn between them.
pub fn seamless(outlines: [Outline], tone: Tone) -> Picture {
  outlines.map(outline => Mark.patch(outline, tone))
    + outlines.map(outline => Mark.wash(outline, tone))
}

// A hundredth of a millimeter is finer than any printer. Adding 0 turns -0 into 0.
pub fn rounded(value: F64) -> F64 { value.round_to(2) + 0.0 }

pub fn number(value: F64) -> Text { "{rounded(value)}" }

// SVG's y runs downward.
pub fn open_path(points: [Point]) -> Text {
  "M" + points.map(point => "{number(point.x)},{number(-point.y)}").join(" ")
}

pub fn closed_path(outline: [Point]) -> Text { open_path(outline) + "Z" }

pub fn draw(picture: [Mark]) -> Html { Html.join(picture.map(draw_mark)) }

fn draw_mark(mark: Mark) -> Html {
  match mark {
    :wash(outline, tone) => "<path d='{closed_path(outline)}' fill='{tone.paint}'/>\n"
    :patch(outline, tone) =>
      "<path d='{closed_path(outline)}' fill='{tone.paint}' stroke='#666' stroke-width='.15'/>\n"
    :line(points, tone, width) => "<path d='{open_path(points)}' fill='none' stroke='{tone.paint}' stroke-width='{number(width)}'/>\n"
  }
}

pub data Lettering {
  size: F64,
  tone: Tone = :slate,
  anchor: Literal = "middle",
  style: Literal = "normal",
  direction: Literal = "ltr",
}

// An SVG can't hold most control characters, nor U+FFFE or U+FFFF. `document` would replace them.
pub fn can_write(word: Str) -> Bool {
  word.chars.all(c => c >= ' ' and c is not '\u{fffe}' | '\u{ffff}')
}

// `baseline` is where the text's anchor goes.
pub fn write(words: Str, baseline: Point, lettering: Lettering) -> Html {
  """
    <text x="{number(baseline.x)}" y="{number(-baseline.y)}" font-size="{number(lettering.size)}" fill="{lettering.tone.paint}" text-anchor="{lettering.anchor}" font-style="{lettering.style}" direction="{lettering.direction}">{words}</text>

    """
}

// A whole file that prints at its true size. Its top left corner is (0, 0) in the body. It sets its
// own page margin, since a browser's would leave too little of a Letter sheet for a card. The
// width, the height and the body are all in units of `scale` millimeters.
pub fn document(title: Str, width: F64, height: F64, body: Html, scale: F64 = 1.0) -> Text {
  (across, down) = (number(width), number(height))
  contents: Html = """
    <title>{title}</title>
    <defs>{hatchings}</defs>
    <rect width="{across}" height="{down}" fill="#fff"/>
    {body}
    """

  // Html can't have a style inside an svg, so this is plain text. Any words belong in `contents`.
  """
    <svg xmlns="http://www.w3.org/2000/svg" width="{number(width * scale)}mm" height="{number(height * scale)}mm" viewBox="0 0 {across} {down}" font-family="'Liberation Serif', 'Times New Roman', Times, serif" stroke-linejoin="round" stroke-linecap="round">
    <style>@page\{margin:4mm}</style>
    {contents.xml()}</svg>

    """
}
