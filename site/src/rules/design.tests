import ./piston { Piston }

const kit = Kit { pistons: 3, ratchets: 2, shades: 1, latches: 1, top_tier: 2 }

fn Design.add(edit self, kind: Kind, column: Int, tier: Int) -> PartId {
  @place(kind.usual, Peg { column, tier }, kit)
}

test "a part needs a free peg of the right sort, and a spare in the kit" {
  var design = Design()
  _ = design.add(:shade, 1, 1)
  expect design.add(:piston, 1, 1) fails Refusal.taken
  expect design.add(:shade, 2, 1) fails Refusal.none_left
  expect design.add(:ratchet, 2, 1) fails Refusal.wrong_place
  for (column, tier) in [(2, 0), (0, 1), (6, 2), (1, 3)] {
    expect design.add(:piston, column, tier) fails Refusal.wrong_place
  }
}

test "a part keeps its links as it moves, and takes them with it when it's removed" {
  var design = Design()
  piston = design.add(:piston, 1, 1)
  ratchet = design.add(:ratchet, 1, 0)
  design.toggle_link(ratchet, piston)
  design.move(piston, Peg { column: -3, tier: 2 }, kit)
  design.adjust(1, :piston(Piston { wax: :soft }), kit)
  expect design.part_at(Peg { column: -3, tier: 2 })?.device == :piston(Piston { wax: :soft })
  expect design.are_linked(piston, ratchet)

  design.remove(piston)
  expect design.add(:piston, 1, 1) == piston
  expect not design.are_linked(piston, ratchet)
}

test "a kit without stout pistons refuses one" {
  slim_kit = Kit { ..kit, bores: [:slim] }
  stout = Device.piston(Piston { bore: :stout })
  var design = Design()
  expect design.place(stout, Peg { column: 1, tier: 1 }, slim_kit) fails Refusal.none_left
  _ = design.add(:piston, 1, 1)
  expect design.adjust(1, stout, slim_kit) fails Refusal.none_left
  design.adjust(1, stout, kit)
  expect not design.fits(slim_kit)
}

test "a chain of links makes one group" {
  var design = Design()
  first = design.add(:piston, 1, 1)
  second = design.add(:piston, 2, 1)
  _ = design.add(:piston, 3, 1)
  ratchet = design.add(:ratchet, 1, 0)
  shade = design.add(:shade, 1, 2)
  expect design.toggle_link(first, second) fails Refusal.no_piston
  expect design.toggle_link(shade, ratchet) fails Refusal.no_piston
  for (a, b) in [(first, ratchet), (second, shade), (second, ratchet)] { design.toggle_link(a, b) }
  expect design.linked_groups().map(group => group.size) == [4, 1]

  design.toggle_link(ratchet, second)
  expect design.linked_groups().map(group => group.size) == [2, 2, 1]
}

test "a saved design doesn't fit if any part or link couldn't have been built" {
  var design = Design()
  (piston, ratchet) = (design.add(:piston, 1, 1), design.add(:ratchet, 1, 0))
  shade = design.add(:shade, 1, 2)
  design.toggle_link(piston, ratchet)
  sound = Part { number: 3, peg: Peg { column: 2, tier: 2 }, device: Kind.piston.usual }
  expect Design { ..design, parts: design.parts + [sound] }.fits(kit)

  for number in [0, 1, 4] {
    expect not Design { ..design, parts: design.parts + [Part { ..sound, number }] }.fits(kit)
  }

  unsound_links = [
    Link { piston: ratchet, driven: piston },
    Link { piston: shade, driven: ratchet },
    Link { piston: sound.id(), driven: ratchet },
    Link { piston, driven: PartId { kind: :latch, number: 1 } },
  ]
  for link in unsound_links {
    expect not Design { ..design, links: design.links + [link] }.fits(kit)
  }
}

type Change = place(Device, Peg) | move(u8, Peg) | remove(u8) | link(u8, u8)

fn Design.pick(self, choice: u8) -> PartId {
  if @parts.is_empty() { fail Refusal.missing }
  @parts[choice % @parts.size].id()
}

fn Design.apply(edit self, change: Change) {
  match change {
    :place(device, peg) => _ = @place(device, peg, kit)
    :move(choice, peg) => @move(@pick(choice), peg, kit)
    :remove(choice) => @remove(@pick(choice))
    :link(a, b) => @toggle_link(@pick(a), @pick(b))
  }
}

test "whatever is done, a design fits its kit and each part is in one group" (
  changes: List<Change>,
) {
  var design = Design()
  for change in changes {
    design.apply(change) catch _ { continue }
    expect design.fits(kit)
    groups = design.linked_groups()
    expect design.parts.all(part => groups.count(group => group.has(part)) == 1)
  }
}
