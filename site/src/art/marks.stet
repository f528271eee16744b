// Everything in the picture is made of marks, each of which is one SVG path. Unlike in SVG, y goes
// up, so that a drawing stands on y = 0 and its numbers are heights.
import ./paint { Paint }

pub type Style = outlined | flat | stroke(width: F64)

// Each of these is a class in views/illustration.css.
pub type Motion = flicker | drift | rise | bob | swing | hoist

pub data Mark { path: Text, paint: Paint, style: Style = :outlined, motion: Motion? = none }

pub fn Mark.flat(self) -> Mark { Mark { ..self, style: :flat } }

pub fn Mark.moving(self, motion: Motion) -> Mark { Mark { ..self, motion } }

pub fn shape(paint: Paint, path: Str) -> Mark { Mark { path, paint } }

pub fn line(paint: Paint, width: F64, path: Str) -> Mark {
  Mark { path, paint, style: :stroke(width) }
}

pub fn box(paint: Paint, left: Int, bottom: Int, width: Int, height: Int) -> Mark {
  shape(paint, "M{left} {bottom}h{width}v{height}h{-width}z")
}

// A box that's centered on x = 0.
pub fn slab(paint: Paint, width: Int, bottom: Int, top: Int) -> Mark {
  box(paint, -width / 2, bottom, width, top - bottom)
}

pub fn oval(paint: Paint, x: Int, y: Int, across: Int, up: Int) -> Mark {
  arc = "a{across} {up} 0 1 0"
  shape(paint, "M{x - across} {y}{arc} {2 * across} 0{arc} {-2 * across} 0z")
}

pub fn disc(paint: Paint, x: Int, y: Int, radius: Int) -> Mark { oval(paint, x, y, radius, radius) }

// A path that draws `motif` at every `step` from `left` to `right`, as for a row of railings.
pub fn row(left: Int, right: Int, step: Int, y: Int, motif: Str) -> Text {
  var path = ""
  for i in 0..=(right - left).floor_div(step) { path.add("M{left + i * step} {y}{motif}") }

  path
}
