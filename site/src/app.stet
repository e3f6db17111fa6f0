import site
import widgets/shortcuts
import widgets/tooltips

import ./another { Another }
import ./audio { Speaker }
import ./dashboard { Dashboard }
import ./help { Guide }
import ./session
import ./stage { Stage }

const config = site.Config { base: "./", wasm: ["site/src/scene"] }

with Speaker = audio.WebSpeaker {}

// Every sound goes through the one function that knows when the page has to be silent.
claim never uses Speaker.start except [audio.play]

view Page() {
  var shows_guide = false
  var listener = shortcuts.Listener()

  fn hear(key: KeyEvent) {
    shortcut = @listener.press(key, help.commands) else return
    if key.repeat { return }
    match shortcut {
      :scoop => session.toggle_scoop()
      :another => session.ask_for_another()
      :xray => session.toggle_xray()
      :pause => session.toggle_pause()
      :sound => audio.toggle()
      :help => @shows_guide = true
    }
  }

  <main class="dark" on.keydown={hear(event)}>
    <section class="scene">
      <Stage/>
      <header>
        <h1>"Poke the Lava"</h1>
        <p role="status">{session.remark.shown()}</p>
        if session.shows_xray { <Legend/> }
        if session.readings.gob_text() is some(words) { <div class="gob">{words}</div> }
        if session.offers_another { <Another/> }
      </header>
    </section>
    <Dashboard on.help={@shows_guide = true}/>
    if @shows_guide { <Guide on.close={@shows_guide = false}/> }
    <tooltips.Tooltips/>
  </main>
}

view Legend() {
  <ul class="legend">
    <li class="still">"Still"</li>
    <li class="running">"Running"</li>
    <li class="bursting">"Near bursting"</li>
  </ul>
}
