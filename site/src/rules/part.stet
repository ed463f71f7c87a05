// The four kinds of part, and what the inventor can choose about each.
import json { Json }
import ./peg { Peg }
import ./piston { Piston }
import ./ratchet { Gearing }

// A shade is a parasol, which either opens or folds as its linkage goes out.
pub table Fold | label: Str {
  opens        | "Opens"
  folds        | "Folds"
}

pub type Device = piston(Piston) | ratchet(Gearing) | shade(Fold) | latch

pub table Kind | label: Str | usual: Device {
  piston       | "Piston"   | :piston(Piston {})
  ratchet      | "Ratchet"  | :ratchet(3)
  shade        | "Shade"    | :shade(:opens)
  latch        | "Latch"    | :latch
}

pub fn Device.kind(self) -> Kind {
  match self {
    :piston(_) => :piston
    :ratchet(_) => :ratchet
    :shade(_) => :shade
    :latch => :latch
  }
}

// Each kind of part is numbered from 1.
pub data PartId { kind: Kind, number: Int }

pub fn PartId.name(self) -> Text { "{@kind.label} {@number}" }

pub data Part { number: Int, peg: Peg, device: Device }

pub fn Part.id(self) -> PartId { PartId { kind: @device.kind(), number: @number } }

pub Fold is Json
pub Device is Json
pub Kind is Json
pub PartId is Json
pub Part is Json
