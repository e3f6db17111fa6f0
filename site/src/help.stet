// The keyboard's shortcuts, and the dialog that explains the page.
import widgets/dialog
import widgets/shortcuts { Command }

import ./remarks

pub type Shortcut = scoop | another | xray | pause | sound | help

pub const commands: List<Command<Shortcut>> = [
  Command { id: :scoop, label: "Scoop on or off", keys: "g" },
  Command { id: :another, label: "Another gob like the last", keys: "a" },
  Command { id: :xray, label: "See under the crust", keys: "x" },
  Command { id: :pause, label: "Pause or play", keys: "p" },
  Command { id: :sound, label: "Sound on or off", keys: "s" },
  Command { id: :help, label: "This guide", keys: "?" },
]

pub view Guide(on.close) {
  <dialog.Dialog class="guide" aria-labelledby="guide-title" on.close={on.close()}>
    <h2 id="guide-title" tabindex="-1" autofocus>"A field guide"</h2>
    <p>
      "This is pāhoehoe, a runny lava that skins over in seconds. The skin rides along, and "
      "wrinkles into ropes where the front slows. Then it hardens, and pressure builds behind it "
      "until the weakest spot lets out a new toe."
    </p>
    <ul>
      <li>
        <strong>"Poke an edge"</strong> " to let a toe out there. Keep at it to steer the flow."
      </li>
      <li><strong>"Look for glowing cracks."</strong> " Rock that has set never flows again."</li>
      <li><strong>"Reach the sea"</strong> " to build land, or to put your stick out."</li>
      <li>
        <strong>"Shut the vent,"</strong> " let it all set, and send a new flow over the top."
      </li>
    </ul>
    <h3>"Build with gobs"</h3>
    <ul>
      <li>
        <strong>"Turn on Scoop,"</strong> " and press in the lava to pull up a gob. "
        "Hold or drag for more."
      </li>
      <li>
        <strong>"Let go,"</strong> " and it sets in five seconds. "
        "Your next press on the map drops it, with Scoop on or off."
      </li>
      <li>
        <strong>"Drop it hot"</strong> " for a splat, which sets ferns alight as a flow does. "
        "Drop it black for a lump, and a row of those turns a flow aside."
      </li>
      <li>
        <strong>"Press Another"</strong> " for a twin of the last gob that you dropped, set just "
        "as far. It comes from where you scooped that one, while there's enough lava there. "
        {remarks.where_to_scoop}
      </li>
      <li>
        <strong>"Drop it just off the beach"</strong> " for an island. Further out, it sinks."
      </li>
    </ul>
    <p class="muted">
      "With a keyboard, Tab to the lava. "
      "The arrows move the stick, and Space pokes, scoops and drops."
    </p>
    <shortcuts.Sheet commands={commands}/>
    <button class="primary" on.click={on.close()}>"Back to the lava"</button>
  </dialog.Dialog>
}
