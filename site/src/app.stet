import site
import ./lamp
import ./stage { Stage }

const config = site.Config { base: "./", wasm: ["site/src/relief"] }

view Page() {
  <main class="dark">
    <header>
      <h1>"Roots Beneath the Mosaic"</h1>
    </header>
    <Stage/>
    <div class="panel">
      <lamp.HeightSlider/>
    </div>
  </main>
}
