import site
import widgets/tooltips
import ./views/frames_panel { FramesPanel }
import ./views/mutations { Mutations }
import ./views/shelf { Shelf }
import ./views/stage { Stage }
import ./views/top_bar { TopBar }
import ./state/studio

const config = site.Config { base: "./", wasm: ["site/src/engine"] }

view Page() {
  <div class="dark page" on.keydown.escape={studio.cancel_gesture()}>
    <TopBar/>
    <main>
      <div class="center"><Stage/></div>
      <div class="left"><FramesPanel/><Shelf/></div>
      <div class="right"><Mutations/></div>
    </main>
    <tooltips.Tooltips/>
  </div>
}
