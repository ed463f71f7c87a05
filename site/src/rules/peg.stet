// The places where a part can be fixed. Tier 0 is the winch's shaft, which runs in a trench. Tier 1
// is the cave's floor, and any above that are scaffolding. Column 0 is left clear for the bucket.
import json { Json }

pub const column_spacing = 62
pub const tier_spacing = 66
pub const floor_depth = 340
pub const outermost_column = 6
pub const shaft_tier = 0
pub const highest_tier = 3

pub type Column = Int where -outermost_column <= it <= outermost_column
pub type Tier = Int where shaft_tier <= it <= highest_tier

pub data Peg { column: Column, tier: Tier }
pub Peg is Json

pub fn Peg.x(self) -> Int { @column * column_spacing }

pub fn Peg.depth(self) -> Int { floor_depth + 44 - @tier * tier_spacing }

// The cave narrows toward its mouth, so each tier of scaffolding is shorter than the one below.
pub fn last_column(tier: Tier) -> Column { outermost_column - max(tier - 1, 0) }

pub fn Peg.exists(self, top_tier: Tier) -> Bool {
  @tier <= top_tier and 1 <= @column.abs() <= last_column(@tier)
}

pub fn all_pegs(top_tier: Tier) -> List<Peg> {
  var pegs = List<Peg>()
  for tier in shaft_tier..=top_tier {
    for column in -outermost_column..=outermost_column { pegs.push(Peg { column, tier }) }
  }

  pegs.filter(peg => peg.exists(top_tier))
}

// The nearest peg that lies to the right or left of this one, or else above or below it.
pub fn Peg.neighbor(self, right: Int, up: Int, top_tier: Tier) -> Peg? {
  all_pegs(top_tier)
    .filter(peg => peg.tier == @tier + up and (up != 0 or (peg.column - @column) * right > 0))
    .min_by(peg => (peg.column - @column).abs())
}

table tier_name(tier: Tier) -> Str {
  0    => "Shaft"
  1    => "Floor"
  2    => "Lower scaffold"
  else => "Upper scaffold"
}

pub fn Peg.describe(self) -> Text {
  side = if @column < 0 { "left" } else { "right" }
  "{tier_name(@tier)}, {@column.abs()} {side}"
}

expect all_pegs(1).size == 12 + 12
expect all_pegs(3).size == 12 + 12 + 10 + 8
expect Peg { column: -2, tier: 1 }.describe() == "Floor, 2 left"
expect Peg { column: -1, tier: 1 }.neighbor(1, 0, 2) == Peg { column: 1, tier: 1 }
expect Peg { column: 6, tier: 1 }.neighbor(0, 1, 2) == Peg { column: 5, tier: 2 }
expect Peg { column: 6, tier: 1 }.neighbor(1, 0, 2) is none
