import site
import worker
import widgets/toasts
import widgets/tooltips
import ./jobs { Breeder, Copier, InBrowser, Saver, Splitter }
import ./state/commands
import ./state/easel
import ./state/gesture
import ./state/nursery
import ./state/studio
import ./views/brood_panel { BroodPanel }
import ./views/favorites { Favorites }
import ./views/frames_panel { FramesPanel }
import ./views/overlay { Overlay }
import ./views/share
import ./views/shelf { Shelf }
import ./views/sieve { Sieve }
import ./views/stage { Stage }
import ./views/top_bar { TopBar }

const config = site.Config { base: "./", wasm: ["site/src/engine"] }

with Breeder = nursery.InWorker {}
with Splitter = InBrowser {}
with Saver = InBrowser {}
with Copier = InBrowser {}

// A mutation or a hybrid can't get round `adopt`. Any other new fern is a starter, a favorite or a
// link, and only the frames' own controls can reshape one.
claim never uses studio.set_offspring except [nursery.adopt]
claim never uses studio.set_fern except [Shelf]
claim never uses studio.set_specimen except [Favorites]
claim never uses studio.look_at except [share.open_link]
claim never uses gesture.reshape except [FramesPanel, Overlay]

// Breeding and splitting explain a missing worker. Any other picture goes through the easel.
claim never uses worker.Workers except [Breeder.breed, Splitter.split, easel.paint_in_worker]

view Page() {
  <div class="dark page" on.keydown={commands.press(event)}>
    <TopBar/>
    <main>
      <div class="center"><Stage/></div>
      <div class="left"><FramesPanel/><Shelf/></div>
      <div class="right"><BroodPanel/><Sieve/><Favorites/></div>
    </main>
    <toasts.ToastList/>
    <tooltips.Tooltips/>
  </div>
}
