// A ratchet turns outward strokes into whole teeth on the winch.
import ./piston { Stroke, full_stroke }

// How many teeth a full stroke gains. More teeth make a heavier load.
pub const highest_gearing = 8
pub type Gearing = Int where 1 <= it <= highest_gearing

// `seat` is how many teeth the pawl is along from where it rests at home.
pub type Ratchet { pub readonly gearing: Gearing, pub readonly teeth: Int = 0, seat: Int = 0 }

// How far a lever at `stroke` is beyond the pawl. A whole tooth counts as `full_stroke`.
spec fn Ratchet.lead(self, stroke: Int) -> Int { stroke * @gearing - @seat * full_stroke }

// The pawl is never a whole tooth away from its lever.
pub spec fn Ratchet.is_seated(self, stroke: Int) -> Bool { @lead(stroke).abs() < full_stroke }

// What becomes of a ratchet as its lever moves by a step, or stays where it is.
pub spec fn Ratchet.turns_into(self, next: Ratchet, from: Int, to: Int) -> Bool {
  caught = if to > from and @lead(to) >= full_stroke { 1 } else { 0 }
  dropped = if to < from and @lead(to) <= -full_stroke { 1 } else { 0 }
  (to - from).abs() <= 1
    and next.gearing == @gearing
    and next.teeth == @teeth + caught
    and next.seat == @seat + caught - dropped
}

pub fn Ratchet.new(gearing: Gearing) -> Ratchet {
  claim result.teeth == 0
  claim result.gearing == gearing and result.is_seated(0)

  Ratchet { gearing }
}

// Follows the lever a step outward.
pub fn Ratchet.pushed_to(self, stroke: Stroke) -> Ratchet {
  claim result.teeth == @teeth or result.teeth == @teeth + 1
  claim @turns_into(result, stroke - 1, stroke)
  claim if @is_seated(stroke - 1) { result.is_seated(stroke) }

  if stroke * @gearing < (@seat + 1) * full_stroke { return self }
  Ratchet { ..self, teeth: @teeth + 1, seat: @seat + 1 }
}

// Follows the lever a step homeward. The pawl has to come back by a whole tooth before it can catch
// another, so a lever that only trembles gains nothing.
pub fn Ratchet.drawn_back_to(self, stroke: Stroke) -> Ratchet {
  claim result.teeth == @teeth
  claim @turns_into(result, stroke + 1, stroke)
  claim if @is_seated(stroke + 1) { result.is_seated(stroke) }

  if stroke * @gearing > (@seat - 1) * full_stroke { return self }
  Ratchet { ..self, seat: @seat - 1 }
}

// A tooth is gained only as the lever goes out past the edge of one.
pub proof fn gains_only_at_an_edge(ratchet: Ratchet, next: Ratchet, from: Stroke, to: Stroke) {
  require ratchet.is_seated(from), ratchet.turns_into(next, from, to)
  claim next.teeth == ratchet.teeth
    or to * ratchet.gearing / full_stroke > from * ratchet.gearing / full_stroke
}

// Whether these are a lever's positions, one after another, and its ratchet at each of them.
spec fn is_history(strokes: [Stroke], ratchets: [Ratchet]) -> Bool {
  strokes.size == ratchets.size > 0
    and (every i in 0..strokes.size { ratchets[i].is_seated(strokes[i]) })
    and every i in 1..strokes.size {
      ratchets[i - 1].turns_into(ratchets[i], strokes[i - 1], strokes[i])
    }
}

// A lever that goes from home to fully out, without turning back, gains the teeth that it's set to.
pub proof fn a_full_stroke_gains_its_teeth(strokes: [Stroke], ratchets: [Ratchet], end: Size) {
  require is_history(strokes, ratchets), end < strokes.size
  require strokes[0] == 0, strokes[end] == full_stroke
  require every i in 1..=end { strokes[i - 1] <= strokes[i] }
  claim ratchets[end].teeth == ratchets[0].teeth + ratchets[0].gearing

  prove every i in 0..=end {
    ratchets[i].gearing == ratchets[0].gearing
      and ratchets[i].teeth == ratchets[0].teeth + ratchets[i].seat
  }
}

// However long a lever trembles within less than a tooth, it gains one at most.
pub proof fn trembling_gains_no_extra(strokes: [Stroke], ratchets: [Ratchet], low: Stroke) {
  require is_history(strokes, ratchets)
  require every stroke in strokes { 0 <= (stroke - low) * ratchets[0].gearing < full_stroke }
  claim every ratchet in ratchets { ratchet.teeth <= ratchets[0].teeth + 1 }

  prove every i in 0..ratchets.size { ratchets[i].gearing == ratchets[0].gearing }

  // Once the pawl has caught a tooth, the lever can't get a whole tooth away from it.
  prove every i in 0..ratchets.size {
    gain = ratchets[i].teeth - ratchets[0].teeth
    gain == 0 or (gain == 1 and -full_stroke < ratchets[i].lead(low) < 0)
  }
}
