// The four kinds of part, and what the inventor can choose about each.
import json { Json }
import ./light { Surface }
import ./peg { Peg }
import ./piston { Piston, Stroke, Wax, full_stroke }
import ./ratchet { Gearing }

// A shade is a parasol, which either opens or folds as its linkage goes out.
pub table Fold | label: Str {
  opens        | "Opens"
  folds        | "Folds"
}

pub type Device = piston(Piston) | ratchet(Gearing) | shade(Fold) | latch

pub fn slim(wax: Wax) -> Device { :piston(Piston { wax }) }

pub fn stout(wax: Wax) -> Device { :piston(Piston { wax, bore: :stout }) }

pub table Kind | label: Str | usual: Device {
  piston       | "Piston"   | :piston(Piston {})
  ratchet      | "Ratchet"  | :ratchet(3)
  shade        | "Shade"    | :shade(:opens)
  latch        | "Latch"    | :latch
}

pub fn Device.kind(self) -> Kind {
  match self {
    :piston(_) => :piston
    :ratchet(_) => :ratchet
    :shade(_) => :shade
    :latch => :latch
  }
}

// Each kind of part is numbered from 1.
pub data PartId { kind: Kind, number: Int }

pub fn PartId.name(self) -> Text { "{@kind.label} {@number}" }

pub data Part { number: Int, peg: Peg, device: Device }

pub fn Part.id(self) -> PartId { PartId { kind: @device.kind(), number: @number } }

// A link always has a piston at just one end.
pub fn Kind.can_link_to(self, other: Kind) -> Bool { (self == :piston) != (other == :piston) }

pub const piston_radius = 22
pub const latch_radius = 16
const folded_radius = 4
const open_radius = 64

// How far the device reaches to each side of its peg.
pub fn Device.radius(self, stroke: Stroke) -> Size {
  opening = match self {
    :piston(_) => return piston_radius
    :latch => return latch_radius
    :ratchet(_) => return 0
    :shade(:opens) => stroke
    :shade(:folds) => full_stroke - stroke
  }

  folded_radius + (open_radius - folded_radius) * opening / full_stroke
}

// What the part shows to the sun.
pub fn Part.surface(self, stroke: Stroke) -> Surface {
  Surface { x: @peg.x(), depth: @peg.depth(), radius: @device.radius(stroke) }
}

pub Fold is Json
pub Device is Json
pub Kind is Json
pub PartId is Json
pub Part is Json
