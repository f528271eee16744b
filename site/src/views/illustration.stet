// Draws a scene in SVG.
import ../art/marks { Mark }
import ../art/paint { Paint }
import ../art/patterns { Patterns }
import ../scene/figure { Figure }

pub view Illustration(figures: [Figure]) {
  <Patterns/>

  // The scene's y goes up.
  <g
    transform="scale(1 -1)"
    stroke={Paint.ink.color}
    stroke-width="0.9"
    stroke-linecap="round"
    stroke-linejoin="round"
  >
    for i, figure in figures key i {
      <Drawing figure={figure}/>
    }
  </g>
}

view Drawing(figure: Figure) {
  <g transform={placement(figure)} data-name={figure.name} style.--travel={figure.travel}>
    for i, mark in figure.marks key i {
      color = figure.palette.color(mark.paint)
      <path
        class={mark.motion}
        d={mark.path}
        fill={if mark.style is :stroke(_) { "none" } else { color }}
        stroke={stroke_color(mark, color)}
        stroke-dasharray={if mark.motion == :rise { "2 12" }}
        stroke-width={if mark.style is :stroke(width) { width }}
      />
    }
  </g>
}

fn placement(figure: Figure) -> Text {
  across = if figure.is_flipped { -figure.scale } else { figure.scale }
  "translate({figure.x} {figure.y}) scale({across} {figure.scale})"
}

// An outlined mark inherits its ink.
fn stroke_color(mark: Mark, color: Literal) -> Literal? {
  match mark.style {
    :outlined => none
    :flat => "none"
    :stroke(_) => color
  }
}
