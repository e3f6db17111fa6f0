import site
import widgets/tooltips

import ./dashboard { Dashboard }
import ./session
import ./stage { Stage }

const config = site.Config { base: "./", wasm: ["site/src/scene"] }

view Page() {
  <main class="dark">
    <section class="scene">
      <Stage/>
      <header>
        <h1>"Poke the Lava"</h1>
        <p role="status">{session.remark}</p>
        if session.shows_xray { <Legend/> }
      </header>
    </section>
    <Dashboard/>
    <tooltips.Tooltips/>
  </main>
}

view Legend() {
  <ul class="legend">
    <li class="still">"Still"</li>
    <li class="running">"Running"</li>
    <li class="bursting">"Near bursting"</li>
  </ul>
}
