import site
import widgets/dialog
import widgets/toasts
import widgets/tooltips
import ./desk { Desk }
import ./views/dials { DialBoard }
import ./views/keys
import ./views/notebook { Notebook }
import ./views/poster { PosterPress }
import ./views/room_card { RoomCard }
import ./views/stage { Stage }
import ./views/toolbar { Toolbar }
import ./views/unsaved_notice { UnsavedNotice }

const config = site.Config { base: "./", stylesheets: ["style.css", "src/views/picking.css"] }

// No house is removed from the shelf until the storyteller has said yes.
claim before Desk.remove(_, _) { dialog.confirm returned true }

view Page() {
  <main
    class="workshop light"
    on.keydown={keys.press(event)}
    on.beforeinput={keys.keep_to_focused_field(event.handle)}
  >
    <header class="masthead">
      <h1>"The House Cut Open"</h1>
      <p>"Turn the dials, and see where your tale happens."</p>
    </header>
    <Toolbar/>
    <div class="controls"><DialBoard/><Notebook/></div>
    <Stage/>
    <RoomCard/>
    <UnsavedNotice/>
    <PosterPress/>
    <dialog.ConfirmDialog/>
    <toasts.ToastList/>
    <tooltips.Tooltips/>
  </main>
}
