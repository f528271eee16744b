// Writes a line of text in the picture, and squeezes it if it's too wide for its space.
import browser
import ../spaces

const typeface = "Georgia, 'Liberation Serif', serif"

// A saved picture may be opened where there are other fonts, which can be this much wider.
const widest_substitute = 1.5

// The line is centered on `x`. Leave out `space` if it's known to fit, and it isn't measured.
pub view Lettering(
  text: Str,
  x: Int,
  y: Int,
  size: F64,
  slant: Literal = "normal",
  space: Int? = none,
) {
  var length: F64? = none

  task fit {
    restart on text, size, slant, space

    @length = if space is some(most) {
      length_for(text, "{slant} {size}px {typeface}", F64(most))
    } else {
      none
    }
  }

  <text
    x={x}
    y={y}
    text-anchor="middle"
    font-family={typeface}
    font-size={size}
    font-style={slant}
    textLength={@length}
    lengthAdjust={if @length is not none { "spacingAndGlyphs" }}
  >
    {text}
  </text>
}

// The length to hold a line to, or none if it's short enough to leave alone.
fn length_for(text: Str, font: Str, space: F64) -> F64? {
  pen = OffscreenCanvas(1, 1).get_context("2d") else panic("a new canvas has a 2D context")
  pen.font = font

  // SVG draws a run of spaces as one, and a canvas doesn't.
  width = pen.measure_text(spaces.as_drawn(text)).width
  if width * widest_substitute <= space { none } else { min(width, space) }
}
