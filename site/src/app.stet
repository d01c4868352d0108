import site
import ./stage { Stage }
import ./toolbox { Toolbox }

const config = site.Config { base: "./", wasm: ["site/src/relief"] }

view Page() {
  <main class="dark">
    <header>
      <h1>"Roots Beneath the Mosaic"</h1>
    </header>
    <Stage/>
    <div class="panel">
      <Toolbox/>
    </div>
  </main>
}
