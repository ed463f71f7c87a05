// What the player is told about each mark.
import ./diagnosis { Mark }

const causes_of_stall = "Its wax melted, but it couldn't finish the stroke. The load may be too much. Try fewer teeth, or see if a linked piston is cold. Or the wax cooled before the rod was out, as when a shadow falls on it. Move the piston or what shades it, so that it stays in the sun."

// A latch is only offered as a cure where the kit has one.
pub table advice_for(mark: Mark, latches: Size) -> Text {
  :late         | _ => "It took over two hours to fire after the beam came. A slimmer bore or a softer wax is quicker, but both push less, so the ratchet may need fewer teeth."
  :never_cooled | _ => "Its wax was still soft at dawn, and its rod still out. A harder wax sets sooner."
  :shaded       | _ => "The machine or its bucket took over 30% of its sunlight."
  :stalled      | 0 => causes_of_stall
  :stalled      | _ => "{causes_of_stall} A latch makes a piston's own shade wait until the rod is out."
  :too_cool     | _ => "Its wax never fully melted. It needs more sun, a slimmer bore or a softer wax. The last two both push less, so the ratchet may need fewer teeth."
}
