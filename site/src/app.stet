import site
import widgets/toasts
import widgets/tooltips
import ./state/commands
import ./views/favorites { Favorites }
import ./views/frames_panel { FramesPanel }
import ./views/mutations { Mutations }
import ./views/shelf { Shelf }
import ./views/stage { Stage }
import ./views/top_bar { TopBar }

const config = site.Config { base: "./", wasm: ["site/src/engine"] }

view Page() {
  <div class="dark page" on.keydown={commands.press(event)}>
    <TopBar/>
    <main>
      <div class="center"><Stage/></div>
      <div class="left"><FramesPanel/><Shelf/></div>
      <div class="right"><Mutations/><Favorites/></div>
    </main>
    <toasts.ToastList/>
    <tooltips.Tooltips/>
  </div>
}
