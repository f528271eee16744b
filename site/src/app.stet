import site
import widgets/toasts
import widgets/tooltips
import ./views/dials { DialBoard }
import ./views/keys
import ./views/notebook { Notebook }
import ./views/poster { PosterPress }
import ./views/room_card { RoomCard }
import ./views/stage { Stage }
import ./views/toolbar { Toolbar }

const config = site.Config { base: "./" }

view Page() {
  <main class="workshop light" on.keydown={keys.press(event)}>
    <header class="masthead">
      <h1>"The House Cut Open"</h1>
      <p>"Turn the dials, and see where your tale happens."</p>
    </header>
    <Toolbar/>
    <div class="controls"><DialBoard/><Notebook/></div>
    <Stage/>
    <RoomCard/>
    <PosterPress/>
    <toasts.ToastList/>
    <tooltips.Tooltips/>
  </main>
}
