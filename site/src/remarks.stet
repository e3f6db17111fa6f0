// What the page says about what has just happened.
import ./lava/eruption { Touch }

pub const loading = "Waking the volcano…"
pub const not_loaded = "The volcano couldn't be loaded. Check your connection, and reload the page."
pub const welcome = "Here's your stick. Poke the dark crust near its edge."

pub table about(touch: Touch) -> Str {
  :crust or :bare_lava => "You're through! Hold to keep it open, or drag to cut a gash."
  :set_rock            => "That has set for good. Try where the cracks still glow."
  :ground              => "That's only the ground. Go on, poke the lava."
  :sea                 => "That's the sea. It's good for putting a stick out."
}
