// Saves the illustration as an SVG file, with the house's name under it.
import browser
import ../art/paint { Paint }
import ../scene/bounds { Bounds, frame_around }
import ../state/state
import ./illustration { Illustration }
import ./lettering { Lettering }

const caption_height = 50
const caption_margin = 20

pub action save() {
  skip if running

  await next_draw()
  svg = XMLSerializer().serialize_to_string(document.element("svg#poster"))
  Files.download(Files.from_bytes("{state.tale.house_name()}.svg", "image/svg+xml", svg))
}

// The poster is drawn out of sight, for just as long as it takes to copy it.
pub view PosterPress() {
  if save.running {
    <div hidden><Poster/></div>
  }
}

view Poster() {
  frame = frame_around(state.tale.house.rooms)
  sheet = Bounds { ..frame, bottom: frame.bottom - caption_height }
  name = state.tale.house_name()

  <svg id="poster" viewBox={sheet.view_box()} width={sheet.width()} height={sheet.height()}>
    <Illustration tale={state.tale} hour={state.hour}/>
    <g fill={Paint.cream.color}>
      <Lettering
        text={name}
        x={(frame.left + frame.right) / 2}
        y={18 - frame.bottom}
        space={sheet.width() - 2 * caption_margin}
        size={F64(min(40, sheet.width() * 3 / 2 / name.char_count()))}
        slant="italic"
      />
    </g>
  </svg>
}
