// Draws the house in SVG.
import unicode
import ../art/marks { Mark }
import ../art/paint { Paint }
import ../art/patterns { Patterns }
import ../rules/plan { Room }
import ../scene/figure { Figure, edge_x, floor_y }
import ../scene/scene { compose }
import ../scene/stairs { climbs_leftward }
import ../tale { Tale }
import ../whereabouts { Hour }
import ./lettering { Lettering }

// A name keeps this far from the middle of each wall, so that its outline clears the wall too.
const label_margin = 8

pub view Illustration(tale: Tale, hour: Hour) {
  <Patterns/>

  // The scene's y goes up.
  <g
    transform="scale(1 -1)"
    stroke={Paint.ink.color}
    stroke-width="0.9"
    stroke-linecap="round"
    stroke-linejoin="round"
  >
    for i, figure in compose(tale.house, tale.brief, hour) key i {
      <Drawing figure={figure}/>
    }
  </g>
  <g
    fill={Paint.cream.color}
    stroke={Paint.walnut.color}
    stroke-width="4.5"
    stroke-linejoin="round"
    paint-order="stroke"
  >
    for i, room in tale.house.rooms key i {
      name = tale.room_name(room)
      <Lettering
        text={shortened(name, room)}
        x={label_x(room)}
        y={12 - floor_y(room.floor)}
        space={if name == room.kind.title { none } else { edge_x(room.width) - 2 * label_margin }}
        size={13.5}
      />
    }
  </g>
}

// A name keeps clear of the place where the main stairs come up through its floor.
fn label_x(room: Room) -> Int {
  is_crossed = room.kind.use == :stairwell and climbs_leftward(room.floor - 1)
  edge_x(room.left + room.right()) / 2 + if is_crossed { 52 } else { 0 }
}

// A room's name is written on the edge of its floor, where about seven letters fit in a cell.
fn shortened(name: Str, room: Room) -> Text {
  limit = room.width * 7
  if unicode.grapheme_count(name) <= limit { return name }

  "{unicode.trim(unicode.first_graphemes(name, limit - 1))}…"
}

view Drawing(figure: Figure) {
  <g transform={placement(figure)} data-name={figure.name} style.--travel={figure.travel}>
    for i, mark in figure.marks key i {
      color = figure.palette.color(mark.paint)
      <path
        class={mark.motion}
        d={mark.path}
        fill={if mark.style is :stroke(_) { "none" } else { color }}
        stroke={stroke_color(mark, color)}
        stroke-dasharray={if mark.motion == :rise { "2 12" }}
        stroke-width={if mark.style is :stroke(width) { width }}
      />
    }
  </g>
}

fn placement(figure: Figure) -> Text {
  across = if figure.is_flipped { -figure.scale } else { figure.scale }
  "translate({figure.x} {figure.y}) scale({across} {figure.scale})"
}

// An outlined mark inherits its ink.
fn stroke_color(mark: Mark, color: Literal) -> Literal? {
  match mark.style {
    :outlined => none
    :flat => "none"
    :stroke(_) => color
  }
}
