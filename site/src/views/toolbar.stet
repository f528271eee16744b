import icons { Icon }
import ../state/state
import ../whereabouts { Hour }
import ./poster

pub view Toolbar() {
  <div class="toolbar">
    <input
      class="title quiet"
      aria-label="Name of the house"
      placeholder="Name the house"
      maxlength="40"
      value={state.tale.title}
      on.input={state.rename_house(value)}
      on.change={state.end_gesture()}
    />
    <div class="segmented" role="group" aria-label="Time of day">
      for hour in Hour.all {
        <button aria-pressed={state.hour == hour} on.click={state.set_hour(hour)}>
          {hour.title}
        </button>
      }
    </div>
    <div class="actions">
      <button
        class="ghost icon"
        aria-label="Undo"
        data-tip="Undo"
        disabled={not state.can_undo}
        on.click={state.step_back()}
      >
        <Icon name={icons.undo_2}/>
      </button>
      <button
        class="ghost icon"
        aria-label="Redo"
        data-tip="Redo"
        disabled={not state.can_redo}
        on.click={state.step_forward()}
      >
        <Icon name={icons.redo_2}/>
      </button>
      <button
        class="ghost icon"
        aria-label="Save the picture"
        data-tip="Save the picture"
        on.click={poster.save()}
      >
        <Icon name={icons.download}/>
      </button>
    </div>
    <button
      class="primary rebuild"
      data-tip="Shuffle all but the locked rooms"
      data-tip-keys="R"
      on.click={state.rebuild()}
    >
      <Icon name={icons.dices}/>"Rebuild"
    </button>
  </div>
}
