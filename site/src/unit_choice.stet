// The units that the player has chosen, which outlast Start over and a reload.
import storage
import ./units { Units }

live saved = storage.slot("feet_and_inches", false)
pub live is_imperial = @saved.value
pub live current = if @is_imperial { Units.imperial } else { Units.metric }

pub fn toggle() { @saved.set(not @is_imperial) }
