// How bright each beam and alcove looks. It follows the light a little late, so that the eye can
// see the glow pass along a chain.
import ./light { Chain, Light }

const rise_per_second = 2.0

// A link begins to brighten once the one before it is this bright.
const handover = 0.6

// Each brightness runs from 0 to 1.
pub data Glow { beams: List<F64> = [], alcoves: List<F64> = [] }

pub fn Glow.after(self, light: Light, seconds: F64) -> Glow {
  rise = rise_per_second * seconds
  Glow {
    beams: List.filled_by(light.beams.size, i => {
      feeders = light.beams[i].map(chain => chain[..chain.size - 1].list())
      @brightened(@beams.get(i) else 0.0, feeders, rise)
    }),
    alcoves: List.filled_by(light.alcoves.size, i => {
      @brightened(@alcoves.get(i) else 0.0, light.alcoves[i], rise / 2.0)
    }),
  }
}

// `feeders` are the beams that the glow comes through, or none if it doesn't come.
fn Glow.brightened(self, brightness: F64, feeders: Chain?, rise: F64) -> F64 {
  chain = feeders else return 0.0
  is_fed = chain.all(link => (@beams.get(link) else 0.0) >= handover)
  if is_fed or brightness > 0.0 { min(brightness + rise, 1.0) } else { 0.0 }
}
