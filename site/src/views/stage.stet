// The picture of the house, which can be zoomed.
import extra/zoomable { Zoomable }
import ../scene/bounds { frame_around }
import ../state
import ./illustration { Illustration }

pub view Stage() {
  <div class="stage">
    <Zoomable label="The house" fills={true} wheel_zooms={true} most={12.0}>
      <svg
        class="picture"
        viewBox={frame_around(state.tale.house.rooms).view_box()}
        preserveAspectRatio="xMidYMax meet"
        role="group"
        aria-label="{state.tale.house_name()}, cut open"
      >
        <g aria-hidden="true"><Illustration tale={state.tale} hour={state.hour}/></g>
      </svg>
    </Zoomable>
  </div>
}
