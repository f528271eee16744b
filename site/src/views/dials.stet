// Each dial is a drawing with an invisible slider over it, which gives it the pointer and the keys.
import ../brief { Dial }
import ../rules/plan { Level }
import ../state/state

// How many pixels a finger has to go sideways before it's taken to be turning a dial.
const least_drag = 8.0

// The browser moves a slider as soon as a finger lands on it, though that may be to scroll the
// page. So the level waits here until the finger lifts, or drags sideways.
data Landing { x: F64, y: F64, level: Level? = none }

fn Landing.is_dragged_by(self, finger: PointerEvent) -> Bool {
  (finger.client_x - @x).abs() > max(least_drag, (finger.client_y - @y).abs())
}

pub view DialBoard() {
  <section class="dials" aria-label="Dials">
    for dial in Dial.all {
      <Gauge dial={dial} level={state.tale.brief.dials.level(dial)}/>
    }
  </section>
}

view Gauge(dial: Dial, level: Level) {
  var landing: Landing? = none

  fn accept_landing() {
    if @landing?.level is some(under_finger) { state.turn(dial, under_finger) }
    @landing = none
  }

  fn slide_to(chosen: Level) {
    if edit @landing is some(pending) { pending.level = chosen } else { state.turn(dial, chosen) }
  }

  <div class="dial">
    <svg viewBox="-44 -42 88 58" aria-hidden="true">
      <path class="face" d="M-38 12A40 40 0 1 1 38 12z"/>
      for notch in 0..dial.words.size {
        <path
          class="notch"
          class.reached={notch <= level}
          d="M0-34v6"
          transform="rotate({angle(notch)})"
        />
      }
      <path class="needle" d="M-4 0L0-27L4 0L0 8z" style.rotate="{angle(level)}deg"/>
      <circle class="hub" r="5"/>
    </svg>
    <span class="name">{dial.title}</span>
    <span class="reading">{dial.words[level]}</span>
    <input
      type="range"
      min="0"
      max={dial.words.size - 1}
      aria-label={dial.title}
      aria-valuetext={dial.words[level]}
      value={level}
      on.pointerdown={
        if event.touch { @landing = Landing { x: event.client_x, y: event.client_y } }
      }
      on.pointermove={
        if @landing is some(start) and start.is_dragged_by(event) { accept_landing() }
      }
      on.pointerup={accept_landing()}
      on.pointercancel={@landing = none}
      on.input={slide_to(value)}
      on.change={state.end_gesture()}
      // A tap beside the face causes no change event.
      on.click={state.end_gesture()}
    />
  </div>
}

fn angle(level: Int) -> Int { level * 34 - 85 }
