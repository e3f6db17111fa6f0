// The strip under the stage, with the figures and the controls.
import icons { Icon }

import ./audio
import ./scene { Vent }
import ./session

pub view Dashboard(on.help) {
  <footer class="dashboard">
    <Figures/>
    <VentControl/>
    <Tools on.help={on.help()}/>
  </footer>
}

view Figures() {
  live readings = session.readings

  <dl class="ledger">
    <div class="molten"><dt>"Molten"</dt><dd>{@readings.molten.with_commas()}</dd></div>
    <div class="solid"><dt>"Solid"</dt><dd>{@readings.solid.with_commas()}</dd></div>
    <div class="erupted"><dt>"Units erupted"</dt><dd>{@readings.erupted.with_commas()}</dd></div>
  </dl>
  <dl class="gauges">
    <div>
      <dt>"Pressure"</dt>
      <dd>
        strain = min(@readings.strain, 100)
        <div class="strain" role="meter" aria-label="Pressure on the crust" aria-valuenow={strain}>
          <div style.width="{100 - strain}%"></div>
        </div>
      </dd>
    </div>
    <div class="land"><dt>"New land"</dt><dd>{@readings.new_land_text()}</dd></div>
  </dl>
}

view VentControl() {
  <div class="vent">
    <span id="vent-label">"Vent"</span>
    <div class="segmented" role="group" aria-labelledby="vent-label">
      for choice in Vent.all {
        <button aria-pressed={session.vent == choice} on.click={session.set_vent(choice)}>
          {choice.label}
        </button>
      }
    </div>
  </div>
}

view Tools(on.help) {
  <div class="tools">
    <Tool label="Scoop" aria-pressed={session.scoops} on.click={session.toggle_scoop()}>
      <Icon name={icons.shovel}/>
    </Tool>
    <Tool
      label="See under the crust"
      aria-pressed={session.shows_xray}
      on.click={session.toggle_xray()}
    >
      <Icon name={icons.scan_eye}/>
    </Tool>
    <Tool
      label={if session.is_paused { "Play" } else { "Pause" }}
      on.click={session.toggle_pause()}
    >
      <Icon name={if session.is_paused { icons.play } else { icons.pause }}/>
    </Tool>
    <Tool label="Sound" aria-pressed={audio.is_on} on.click={audio.toggle()}>
      <Icon name={if audio.is_on { icons.volume_2 } else { icons.volume_x }}/>
    </Tool>
    <Tool label="New slope" on.click={session.start_over()}><Icon name={icons.rotate_ccw}/></Tool>
    <Tool label="Field guide" on.click={on.help()}><Icon name={icons.book_open}/></Tool>
  </div>
}

view Tool(label: Str, children: view(), ...button) {
  <button class="ghost icon" aria-label={label} data-tip={label} ...>children()</button>
}
