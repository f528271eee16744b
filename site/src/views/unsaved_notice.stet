// Says that the open house isn't saved. It isn't a toast, since it has to go once the house is.
import ../state/state

pub view UnsavedNotice() {
  if state.shows_unsaved_notice {
    <p class="unsaved" role="alert">
      "Your changes couldn't be saved on this device. "
      <button class="link" on.click={state.dismiss_unsaved_notice()}>"Dismiss"</button>
    </p>
  }
}
