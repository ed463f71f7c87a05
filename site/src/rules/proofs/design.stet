// Why `linked_groups` is right. Each merge follows a link, so a group holds only connected parts.
// Once every link is inside a group, no chain can leave one, so it holds all of them.
part of design

// A chain of links joins any two parts that share a group.
spec fn Design.connects_each(self, groups: [List<Part>]) -> Bool {
  every group in groups {
    every a in group {
      every b in group { @connects(a, b) }
    }
  }
}

spec fn Link.reaches(self, group: [Part]) -> Bool {
  any part in group { @touches(part.id()) }
}

// None of these links runs from one group to another.
spec fn holds_links(groups: [List<Part>], links: [Link]) -> Bool {
  every link in links { holds_link(groups, link) }
}

spec fn holds_link(groups: [List<Part>], link: Link) -> Bool {
  every j in 0..groups.size {
    every i in 0..j { not (link.reaches(groups[i]) and link.reaches(groups[j])) }
  }
}

// The group at `last` has been emptied into the one at `first`.
spec fn is_merge(before: [List<Part>], after: [List<Part>], first: Int, last: Int) -> Bool {
  0 <= first < last < before.size
    and after.size == before.size - 1
    and after[first] == before[first] + before[last]
    and after == before.without(last).with_item_at(first, after[first])
}

proof fn Design.chain_connects(self, chain: Chain, from: Part, to: Part) {
  require @is_chain(chain, from, to)
  claim @connects(from, to)
}

proof fn Design.start_apart(self, groups: [List<Part>]) {
  require every group in groups { group.size == 1 }
  claim @connects_each(groups)

  prove every group in groups { @connects(group[0], group[0]) } by {
    @chain_connects(Chain { parts: group }, group[0], group[0])
  }
}

proof fn Design.link_joins_chains(self, from: Part, near: Part, far: Part, to: Part) {
  require @connects(from, near), @joins(near, far), @connects(far, to)
  claim @connects(from, to)

  prove every left: Chain {
    every right: Chain {
      if @is_chain(left, from, near) and @is_chain(right, far, to) { @connects(from, to) }
    }
  } by {
    @chain_connects(Chain { parts: left.parts + right.parts }, from, to)
  }
}

proof fn merging_keeps_the_parts(
  before: [List<Part>],
  after: [List<Part>],
  first: Int,
  last: Int,
  parts: [Part],
) {
  require is_merge(before, after, first, last), is_partition(before, parts)
  claim is_partition(after, parts)

  prove every part: Part {
    after.flat_map(group => group).count_of(part) == before.flat_map(group => group).count_of(part)
  } by {
    counts_add_up(before, part)
    counts_add_up(after, part)
  }
}

proof fn counts_add_up(groups: [List<Part>], part: Part) {
  claim groups.flat_map(group => group).count_of(part) == groups.sum(group => group.count_of(part))
}

proof fn Design.merging_follows_a_link(
  self,
  before: [List<Part>],
  after: [List<Part>],
  first: Int,
  last: Int,
  link: Link,
) {
  require is_merge(before, after, first, last), is_partition(before, @parts)
  require @links.has(link), link.reaches(before[first]), link.reaches(before[last])
  claim if @has_distinct_ids() and @connects_each(before) { @connects_each(after) }

  if not (@has_distinct_ids() and @connects_each(before)) { return }
  near = before[first].first_where(part => link.touches(part.id())) else return
  far = before[last].first_where(part => link.touches(part.id())) else return
  groups_are_apart(before, @parts)
  prove @joins(near, far) and @joins(far, near)
  prove every a in before[first] {
    every b in before[last] { @connects(a, b) and @connects(b, a) }
  } by {
    @link_joins_chains(a, near, far, b)

    // A chain can cross the link in either direction.
    @link_joins_chains(b, far, near, a)
  }
}

proof fn groups_are_apart(groups: [List<Part>], parts: [Part]) {
  require is_partition(groups, parts)
  claim every j in 0..groups.size {
    every i in 0..j {
      every part in groups[i] { not groups[j].has(part) }
    }
  }
}

proof fn Design.merging_holds_the_link(
  self,
  before: [List<Part>],
  after: [List<Part>],
  first: Int,
  last: Int,
  link: Link,
) {
  require is_merge(before, after, first, last), is_partition(before, @parts)
  require link.reaches(before[first]), link.reaches(before[last])
  claim if @has_distinct_ids() { holds_link(after, link) }

  if not @has_distinct_ids() { return }
  groups_are_apart(before, @parts)

  // A link has only two ends.
  prove every i, group in before { i == first or i == last or not link.reaches(group) }
}

proof fn merging_parts_nothing(
  before: [List<Part>],
  after: [List<Part>],
  first: Int,
  last: Int,
  links: [Link],
) {
  require is_merge(before, after, first, last)
  claim if holds_links(before, links) { holds_links(after, links) }
}

proof fn Design.chains_stay_together(self, groups: [List<Part>]) {
  require is_partition(groups, @parts)
  claim if holds_links(groups, @links) {
    every a in @parts {
      every b in @parts {
        if @connects(a, b) { are_together(groups, a, b) }
      }
    }
  }

  if not holds_links(groups, @links) { return }
  prove every group in groups {
    every a in group {
      every b: Part {
        if @joins(a, b) { group.has(b) }
      }
    }
  }

  prove every group in groups {
    every a in group {
      every b in @parts {
        every chain: Chain {
          if @is_chain(chain, a, b) { group.has(b) }
        }
      }
    }
  } by {
    prove every i in 0..chain.parts.size { group.has(chain.parts[i]) }
  }
}

// For `place`: each number that it passes over belongs to one more part.
proof fn one_more_is_counted(parts: [Part], kind: Kind, number: Int) {
  require any part in parts { part.device.kind() == kind and part.number == number }
  claim parts.count(part => part.device.kind() == kind and part.number < number)
    < parts.count(part => part.device.kind() == kind and part.number < number + 1)
}
