// A machine as it's laid out before a week begins: its parts, and the links between them.
import json { Json }
import ./part { Device, Kind, Part, PartId }
import ./peg { Column, Peg, Tier, shaft_tier }
import ./piston { Bore }

part proofs/design

// What a cave gives the inventor to build with.
pub data Kit {
  pistons: Size,
  ratchets: Size,
  shades: Size = 0,
  latches: Size = 0,
  top_tier: Tier = 1,
  bores: List<Bore> = [:slim, :stout],
}

pub fn Kit.supply(self, kind: Kind) -> Int {
  match kind {
    :piston => @pistons
    :ratchet => @ratchets
    :shade => @shades
    :latch => @latches
  }
}

fn Kit.stocks(self, device: Device) -> Bool {
  if device is :piston(piston) { @bores.has(piston.bore) } else { true }
}

// Ratchets go on the winch's shaft, and nothing else does.
pub fn Kit.has_place(self, kind: Kind, peg: Peg) -> Bool {
  peg.exists(@top_tier) and (kind == :ratchet) == (peg.tier == shaft_tier)
}

pub table Refusal | message: Str {
  taken           | "There's already a part on that peg."
  wrong_place     | "Ratchets go on the shaft under the floor, and everything else goes above it."
  none_left       | "This cave's kit has none of those to spare."
  no_piston       | "A link joins a piston to a ratchet, a shade or a latch."
  missing         | "That part has been removed."
}

pub data Link { piston: PartId, driven: PartId }

pub fn Link.touches(self, id: PartId) -> Bool { @piston == id or @driven == id }

pub fn link_between(a: PartId, b: PartId) -> Link? {
  if not a.kind.can_link_to(b.kind) { return none }
  if a.kind == :piston { Link { piston: a, driven: b } } else { Link { piston: b, driven: a } }
}

pub type Design { pub readonly parts: List<Part> = [], pub readonly links: List<Link> = [] }
  // No two parts share a peg.
  // allow(slow-guard): There are only 42 pegs.
  claim every later in 0..@parts.size {
    every earlier in 0..later { @parts[earlier].peg != @parts[later].peg }
  }
  // No change gives two parts one name. A saved design may have that, and is then refused by
  // `fits`.
  claim every method {
    if (old self).has_distinct_ids() { @has_distinct_ids() }
  }

pub Link is Json
pub Design is Json

pub fn Design.new() -> Design {
  claim result.parts.is_empty() and result.links.is_empty()

  Design {}
}

pub fn Design.part(self, id: PartId) -> Part? { @parts.first_where(part => part.id() == id) }

pub fn Design.part_at(self, peg: Peg) -> Part? { @parts.first_where(part => part.peg == peg) }

pub fn Design.spares(self, kind: Kind, kit: Kit) -> Int {
  kit.supply(kind) - @parts.count(part => part.device.kind() == kind)
}

pub fn Design.are_linked(self, a: PartId, b: PartId) -> Bool {
  link_between(a, b) is some(link) and @links.has(link)
}

// Whether the two have the same parts and links, whatever order those were added in.
pub fn Design.is_same_as(self, other: Design) -> Bool {
  Set.of(@parts) == Set.of(other.parts) and Set.of(@links) == Set.of(other.links)
}

pub fn Design.place(edit self, device: Device, peg: Peg, kit: Kit) -> PartId {
  claim if fails { identical(self, old self) }
  claim if old @fits(kit) { @fits(kit) }
  claim if succeeds {
    @parts == old @parts + [Part { number: result.number, peg, device }] and @links == old @links
  }

  kind = device.kind()
  if @spares(kind, kit) <= 0 or not kit.stocks(device) { fail Refusal.none_left }
  if not kit.has_place(kind, peg) { fail Refusal.wrong_place }
  if @parts.any(part => part.peg == peg) { fail Refusal.taken }

  var number = 1
  while @part(PartId { kind, number }) is not none {
    invariant number - 1
      <= @parts.count(part => part.device.kind() == kind and part.number < number)

    proof one_more_is_counted(@parts, kind, number)
    number += 1
  }

  prove number <= kit.supply(kind)
  @parts.push(Part { number, peg, device })
  PartId { kind, number }
}

fn Design.position(self, id: PartId) -> Size {
  @parts.find_where(part => part.id() == id) else fail Refusal.missing
}

pub fn Design.move(edit self, id: PartId, peg: Peg, kit: Kit) {
  claim if fails { identical(self, old self) }
  claim @links == old @links
  claim if old @fits(kit) { @fits(kit) }

  // That part's peg is all that changes.
  claim if succeeds and old @has_distinct_ids() {
    @parts == (old @parts).map(it => if it.id() == id { Part { ..it, peg } } else { it })
  }

  at = @position(id)
  if @parts[at].peg == peg { return }
  if not kit.has_place(id.kind, peg) { fail Refusal.wrong_place }
  if @parts.any(part => part.peg == peg) { fail Refusal.taken }
  @parts[at].peg = peg
}

// Changes the settings of the part that has this number, and the same kind as `device`.
pub fn Design.adjust(edit self, number: Int, device: Device, kit: Kit) {
  claim if fails { identical(self, old self) }
  claim @links == old @links
  claim if old @fits(kit) { @fits(kit) }

  // That part's settings are all that changes.
  spec id = PartId { kind: device.kind(), number }
  claim if succeeds and old @has_distinct_ids() {
    @parts == (old @parts).map(it => if it.id() == id { Part { ..it, device } } else { it })
  }

  if not kit.stocks(device) { fail Refusal.none_left }
  at = @position(PartId { kind: device.kind(), number })
  @parts[at].device = device
}

pub fn Design.remove(edit self, id: PartId) {
  claim if fails { identical(self, old self) }
  claim every kit: Kit {
    if old @fits(kit) { @fits(kit) }
  }

  // That part goes, and no other.
  claim if succeeds and old @has_distinct_ids() {
    every part: Part {
      @parts.has(part) == (old @parts.has(part) and part.id() != id)
    }
  }

  // Its links go with it, so a new part that takes its name doesn't take those too.
  claim if succeeds {
    every link: Link {
      @links.has(link) == (old @links.has(link) and link.piston != id and link.driven != id)
    }
  }

  at = @position(id)
  _ = @parts.remove(at)
  @links.retain(link => not link.touches(id))
}

// Joins two parts, or parts them if they're joined already.
pub fn Design.toggle_link(edit self, a: PartId, b: PartId) {
  claim if fails { identical(self, old self) }
  claim @parts == old @parts
  claim every kit: Kit {
    if old @fits(kit) { @fits(kit) }
  }

  claim if succeeds { @are_linked(a, b) != old @are_linked(a, b) }
  claim every link: Link {
    (link.touches(a) and link.touches(b)) or @links.has(link) == old @links.has(link)
  }

  if @part(a) is none or @part(b) is none { fail Refusal.missing }
  link = link_between(a, b) else fail Refusal.no_piston
  if @links.has(link) { @links.retain(other => other != link) } else { @links.push(link) }
}

// Links name their parts, so they're only clear if no two parts have one name.
pub spec fn Design.has_distinct_ids(self) -> Bool {
  every later in 0..@parts.size {
    every earlier in 0..later { @parts[earlier].id() != @parts[later].id() }
  }
}

spec fn Design.joins(self, a: Part, b: Part) -> Bool {
  @parts.has(a) and @parts.has(b) and any link in @links {
    (link.piston, link.driven) == (a.id(), b.id()) or (link.piston, link.driven) == (b.id(), a.id())
  }
}

spec data Chain { parts: List<Part> }

spec fn Design.is_chain(self, chain: Chain, from: Part, to: Part) -> Bool {
  chain.parts.first() == from
    and chain.parts.last() == to
    and every i in 1..chain.parts.size { @joins(chain.parts[i - 1], chain.parts[i]) }
}

// Whether a chain of links, of any length, leads from one part to the other.
spec fn Design.connects(self, from: Part, to: Part) -> Bool {
  opaque
  any chain: Chain { @is_chain(chain, from, to) }
}

spec fn are_together(groups: [List<Part>], a: Part, b: Part) -> Bool {
  any group in groups { group.has(a) and group.has(b) }
}

// Each part is in just one group, and the groups hold nothing else.
pub spec fn is_partition(groups: [List<Part>], parts: [Part]) -> Bool {
  is_permutation(groups.flat_map(group => group), parts)
    and (every part in parts { groups.count(group => group.has(part)) == 1 })
    and every group in groups {
      group.size > 0 and every part in group { parts.has(part) }
    }
}

// Sorts the parts into groups that move as one, since a chain of links joins them.
pub fn Design.linked_groups(self) -> List<List<Part>> {
  claim is_partition(result, @parts)
  claim if @has_distinct_ids() {
    every a in @parts {
      every b in @parts { are_together(result, a, b) == @connects(a, b) }
    }
  }

  var groups: List<List<Part>> = @parts.map(part => [part])
  proof @start_apart(groups)
  for at, link in @links {
    invariant is_partition(groups, @parts)
    invariant if @has_distinct_ids() {
      @connects_each(groups) and holds_links(groups, @links[..at])
    }

    first = groups.find_where(group => group.any(part => link.touches(part.id()))) else continue
    last = groups.find_last_where(group => group.any(part => link.touches(part.id()))) else continue
    if first == last { continue }
    spec before = groups
    joining = groups.remove(last)
    groups[first].append(joining)
    proof merging_keeps_the_parts(before, groups, first, last, @parts)
    proof @merging_follows_a_link(before, groups, first, last, link)
    proof @merging_holds_the_link(before, groups, first, last, link)
    proof merging_parts_nothing(before, groups, first, last, @links[..at])
  }

  proof @chains_stay_together(groups)
  groups
}

// Whether this could have been built from the kit. A saved design may have been edited by hand.
pub fn Design.fits(self, kit: Kit) -> Bool {
  claim if result { @has_distinct_ids() }

  Kind.all.all(kind => @spares(kind, kit) >= 0)
    and @parts.all(part => @is_sound_part(part, kit))
    and @links.all(link => @is_sound_link(link))
}

fn Design.is_sound_part(self, part: Part, kit: Kit) -> Bool {
  id = part.id()
  kit.stocks(part.device)
    and kit.has_place(id.kind, part.peg)
    and 1 <= id.number <= kit.supply(id.kind)
    and @part(id) == part
}

fn Design.is_sound_link(self, link: Link) -> Bool {
  link_between(link.piston, link.driven) == link
    and @part(link.piston) is not none
    and @part(link.driven) is not none
}

// A device, with its column and its tier.
pub type Placement = (Device, Column, Tier)

// Builds a design in which each piston is linked to every other kind of part in its group.
pub fn assemble(groups: [List<Placement>], kit: Kit) -> Design {
  claim if succeeds { result.has_distinct_ids() }

  var design = Design()
  for group in groups {
    var ids = List<PartId>()
    for (device, column, tier) in group {
      id = design.place(device, Peg { column, tier }, kit)
      for other in ids {
        if link_between(id, other) is not none { design.toggle_link(id, other) }
      }

      ids.push(id)
    }
  }

  design
}
