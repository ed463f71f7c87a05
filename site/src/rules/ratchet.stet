// A ratchet turns outward strokes into whole teeth on the winch.
import ./piston { Stroke, full_stroke }

// How many teeth a full stroke gains. More teeth make a heavier load.
pub const highest_gearing = 8
pub type Gearing = Int where 1 <= it <= highest_gearing

// `seat` is how many teeth the pawl is along from where it rests at home.
pub type Ratchet { pub readonly gearing: Gearing, pub readonly teeth: Int = 0, seat: Int = 0 }

pub fn Ratchet.new(gearing: Gearing) -> Ratchet {
  claim result.teeth == 0

  Ratchet { gearing }
}

// Follows the lever a step outward.
pub fn Ratchet.pushed_to(self, stroke: Stroke) -> Ratchet {
  claim result.teeth == @teeth or result.teeth == @teeth + 1

  if stroke * @gearing < (@seat + 1) * full_stroke { return self }
  Ratchet { ..self, teeth: @teeth + 1, seat: @seat + 1 }
}

// Follows the lever a step homeward. The pawl has to come back by a whole tooth before it can catch
// another, so a lever that only trembles gains nothing.
pub fn Ratchet.drawn_back_to(self, stroke: Stroke) -> Ratchet {
  claim result.teeth == @teeth

  if stroke * @gearing > (@seat - 1) * full_stroke { return self }
  Ratchet { ..self, seat: @seat - 1 }
}
