import site
import ./views/stage { Stage }

const config = site.Config { base: "./", wasm: ["site/src/engine"] }

view Page() {
  <main class="dark flow narrow">
    <h1>"Ferns in the Stone"</h1>
    <Stage/>
  </main>
}
