// The strip under the stage, with the figures and the controls.
import ./session

pub view Dashboard() {
  <footer class="dashboard">
    <Figures/>
  </footer>
}

view Figures() {
  live readings = session.figures

  <dl class="ledger">
    <div class="molten"><dt>"Molten"</dt><dd>{@readings.molten.with_commas()}</dd></div>
    <div class="solid"><dt>"Solid"</dt><dd>{@readings.solid.with_commas()}</dd></div>
    <div class="erupted"><dt>"Units erupted"</dt><dd>{@readings.erupted.with_commas()}</dd></div>
  </dl>
  <dl class="gauges">
    <div>
      <dt>"Pressure"</dt>
      <dd>
        strain = min(@readings.strain, 100)
        <div class="strain" role="meter" aria-label="Pressure on the crust" aria-valuenow={strain}>
          <div style.width="{100 - strain}%"></div>
        </div>
      </dd>
    </div>
    <div class="land"><dt>"New land"</dt><dd>{@readings.new_land()}</dd></div>
  </dl>
}
