// Says that the open house isn't saved. It isn't a toast, since it has to go once the house is.
import ../state/autosave
import ../state/state

pub view UnsavedNotice() {
  live is_unsaved = autosave.is_unsaved(state.tale)

  // It's dismissed for just one write, and comes back if the next one fails too.
  var dismissed_write: Int? = none

  if @is_unsaved and @dismissed_write != autosave.writes {
    <p class="unsaved" role="alert">
      "Your changes couldn't be saved on this device. "
      <button class="link" on.click={@dismissed_write = autosave.writes}>"Dismiss"</button>
    </p>
  }
}
