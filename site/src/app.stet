import site

import ./stage { Stage }

const config = site.Config { base: "./", wasm: ["site/src/scene"] }

view Page() {
  <main class="dark">
    <section class="scene">
      <Stage/>
      <header><h1>"Poke the Lava"</h1></header>
    </section>
  </main>
}
