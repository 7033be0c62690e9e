// The page.
import browser
import site
import ./play

const config = site.Config { wasm: ["site/src/world"] }

view Page() {
  <main>
    <canvas
      role="img"
      aria-label="A dry plain from the air, with grass in bands that climb the slope"
      on.mount={await play.run(element)}
    ></canvas>
    if play.graphics_card == :missing {
      <p role="alert">"This page needs a browser that has WebGPU."</p>
    }
  </main>
}
