// Each dial is a drawing with an invisible slider over it, which gives it the pointer and the keys.
import ../brief { Dial }
import ../rules/plan { Level }
import ../state

pub view DialBoard() {
  <section class="dials" aria-label="Dials">
    for dial in Dial.all {
      <Gauge dial={dial} level={state.tale.brief.dials.level(dial)}/>
    }
  </section>
}

view Gauge(dial: Dial, level: Level) {
  <div class="dial">
    <svg viewBox="-44 -42 88 58" aria-hidden="true">
      <path class="face" d="M-38 12A40 40 0 1 1 38 12z"/>
      for notch in 0..dial.words.size {
        <path
          class="notch"
          class.reached={notch <= level}
          d="M0-34v6"
          transform="rotate({angle(notch)})"
        />
      }
      <path class="needle" d="M-4 0L0-27L4 0L0 8z" style.rotate="{angle(level)}deg"/>
      <circle class="hub" r="5"/>
    </svg>
    <span class="name">{dial.title}</span>
    <span class="reading">{dial.words[level]}</span>
    <input
      type="range"
      min="0"
      max={dial.words.size - 1}
      aria-label={dial.title}
      aria-valuetext={dial.words[level]}
      value={level}
      on.input={state.turn(dial, value)}
      on.change={state.end_gesture()}
    />
  </div>
}

fn angle(level: Int) -> Int { level * 34 - 85 }
