// One-way links between names, and where following them leads.

// For each number, the numbers that it has links to.
type Targets = List<List<u32>>

spec fn leads(targets: Targets, from: Int, to: Int) -> Bool {
  0 <= from < targets.size and targets[from].any(it => it == to)
}

// Whether every link leads to a number that has a place in `targets`.
spec fn is_closed(targets: Targets) -> Bool {
  every from: Int, to: Int {
    if leads(targets, from, to) { 0 <= to < targets.size }
  }
}

fn link(edit targets: Targets, from: Int, to: Int) {
  proved require 0 <= from < targets.size, 0 <= to <= u32.max_value()

  claim never panics
  claim targets.size == (old targets).size
  claim every a: Int, b: Int {
    leads(targets, a, b) == (leads(old targets, a, b) or (a == from and b == to))
  }

  targets[from].push(u32(to))
}

// There may be a million links among a few thousand names, and every report from a machine that's
// due waits for them. So each link takes one lookup of a name, and the rest is done by number.
pub type Links { names: Set<Text>, targets: Targets }  // A name's number is its position.
  claim @targets.size == @names.size
  claim is_closed(@targets)

// No links yet. Only these names can have any.
pub fn Links.new(names: [Text]) -> Links {
  claim every name: Text { result.knows(name) == names.has(name) }
  claim every source: Text, target: Text { not result.has(source, target) }

  known = Set.of(names)
  Links { targets: List.filled(known.size, List<u32>()), names: known }
}

pub spec fn Links.knows(self, name: Text) -> Bool { @names.has(name) }

// Only proofs call this. It's ordinary code since a spec function can't build a Set.
pub fn Links.names_outside(self, group: Set<Text>) -> Set<Text> {
  claim never panics
  claim terminates
  claim every name: Text { result.has(name) == (@knows(name) and not group.has(name)) }

  @names.difference(group)
}

pub spec fn Links.has(self, source: Text, target: Text) -> Bool {
  @names.position(source) is some(from)
    and @names.position(target) is some(to)
    and leads(@targets, from, to)
}

// Adds a link from each of `sources` to `name`, and from `name` to each of `targets`.
pub fn Links.add<V>(edit self, sources: Map<Text, V>, name: Text, targets: Map<Text, V>) {
  claim every a: Text { @knows(a) == (old self).knows(a) }
  claim every a: Text, b: Text {
    @has(a, b)
      == ((old self).has(a, b)
        or (@knows(a)
          and @knows(b)
          and ((sources.has(a) and b == name) or (a == name and targets.has(b)))))
  }

  middle = @names.position(name) else return
  for source, _ in sources {
    invariant every a: Int, b: Int {
      leads(@targets, a, b)
        == (leads(old @targets, a, b)
          or (b == middle
            and 0 <= a < @names.size
            and sources.has(@names.key_at(a))
            and not _rest.has(@names.key_at(a))))
    }

    if @names.position(source) is some(from) { link(edit @targets, from, middle) }
  }

  spec before = @targets
  for target, _ in targets {
    invariant every a: Int, b: Int {
      leads(@targets, a, b)
        == (leads(before, a, b)
          or (a == middle
            and 0 <= b < @names.size
            and targets.has(@names.key_at(b))
            and not _rest.has(@names.key_at(b))))
    }

    if @names.position(target) is some(to) { link(edit @targets, middle, to) }
  }
}

// Adds a link from `source` to each of `targets`.
pub fn Links.add_from(edit self, source: Text, targets: [Text]) {
  claim every a: Text { @knows(a) == (old self).knows(a) }
  claim every a: Text, b: Text {
    @has(a, b)
      == ((old self).has(a, b) or (@knows(a) and @knows(b) and a == source and targets.has(b)))
  }

  if targets.is_empty() { return }
  from = @names.position(source) else return
  for done, target in targets {
    invariant every a: Int, b: Int {
      leads(@targets, a, b)
        == (leads(old @targets, a, b)
          or (a == from and 0 <= b < @names.size and targets[..done].has(@names.key_at(b))))
    }

    if @names.position(target) is some(to) { link(edit @targets, from, to) }
  }
}

pub fn Links.remove_from(edit self, source: Text) {
  claim every a: Text { @knows(a) == (old self).knows(a) }
  claim every a: Text, b: Text { @has(a, b) == ((old self).has(a, b) and a != source) }

  if @names.position(source) is some(from) { @targets[from].clear() }
}

pub fn Links.reversed(self) -> Links {
  claim never panics
  claim every name: Text { result.knows(name) == @knows(name) }
  claim every source: Text, target: Text { result.has(target, source) == @has(source, target) }

  var sources = List.filled(@names.size, List<u32>())
  for from, targets in @targets {
    invariant every a: Int, b: Int { leads(sources, b, a) == (a < from and leads(@targets, a, b)) }

    spec before = sources
    for done, to in targets {
      invariant every a: Int, b: Int {
        leads(sources, b, a)
          == (leads(before, b, a) or (a == from and targets[..done].any(it => it == b)))
      }

      prove leads(@targets, from, to)
      link(edit sources, to, from)
    }
  }

  Links { names: @names, targets: sources }
}

// Whether no link leads out of `group`.
pub spec fn Links.stay_within(self, group: Set<Text>) -> Bool {
  every source: Text, target: Text {
    if group.has(source) and @has(source, target) { group.has(target) }
  }
}

// Whether `group` has all of `starts`, and no link leads out of it.
pub spec fn Links.confine(self, starts: [Text], group: Set<Text>) -> Bool {
  @stay_within(group) and every start in starts { group.has(start) }
}

// Whether no link leads into `group`.
pub spec fn Links.stay_out_of(self, group: Set<Text>) -> Bool {
  every source: Text, target: Text {
    if group.has(target) and @has(source, target) { group.has(source) }
  }
}

// Whether `group` has none of `starts`, and no link leads into it.
pub spec fn Links.is_out_of_reach(self, group: Set<Text>, starts: [Text]) -> Bool {
  @stay_out_of(group) and every start in starts { not group.has(start) }
}

// Whether `source` is `target`, or leads to it, however indirectly.
pub spec fn Links.reach(self, source: Text, target: Text) -> Bool {
  opaque
  @knows(target) and every group: Set<Text> {
    if @stay_out_of(group) and group.has(target) { group.has(source) }
  }
}

// Whether each name is one of `starts`, or has a link from an earlier name.
spec fn Links.lead_to_each(self, starts: [Text], names: [Text]) -> Bool {
  every i in 0..names.size {
    starts.has(names[i]) or any earlier in 0..i { @has(names[earlier], names[i]) }
  }
}

// Returns `starts`, and all that they lead to, however indirectly.
pub fn Links.follow(self, starts: [Text]) -> Set<Text> {
  proved require every start in starts { @knows(start) }

  claim never panics
  claim terminates
  claim every start in starts { result.has(start) }
  claim @stay_within(result)
  claim every group: Set<Text>, name: Text {
    if @confine(starts, group) and result.has(name) { group.has(name) }
  }

  claim every group: Set<Text>, name: Text {
    if @is_out_of_reach(group, starts) and group.has(name) { not result.has(name) }
  }

  claim every name: Text {
    result.has(name) == any start in starts { @reach(start, name) }
  }

  firsts = starts.map(name => @names.position(name) else panic("links start from known names"))
  numbers = search(@targets, firsts)
  reached = numbers.map(number => copy @names.key_at(number))
  prove every group: Set<Text> {
    if @is_out_of_reach(group, starts) {
      every name in reached { not group.has(name) }
    }
  } by {
    @misses_group(starts, reached, group)
  }

  prove every group: Set<Text> {
    if @confine(starts, group) {
      every name in reached { group.has(name) }
    }
  } by {
    @stays_in_group(starts, reached, group)
  }

  found = Set.of(reached)
  prove @stay_within(found)
  proof @reach_each(starts, reached)
  proof @reach_stays_within(found)
  found
}

// Whether `name` leads to none of `names`, except those that lead back.
pub spec fn Links.is_end(self, name: Text, names: [Text]) -> Bool {
  every other in names {
    if @reach(name, other) { @reach(other, name) }
  }
}

// A search from each name could follow every link for each of them, so this makes three passes.
pub fn Links.ends_among(self, names: [Text]) -> Set<Text> {
  proved require every name in names { @knows(name) }

  claim never panics
  claim terminates
  claim every name: Text {
    result.has(name) == (names.has(name) and @is_end(name, names))
  }

  backward = @reversed()
  proof @reach_backward(backward)
  proof backward.reach_backward(self)

  // Each name leads to one of the candidates, and none of those leads to an earlier one. Dropping
  // those that lead to a later one leaves just one name from each cycle that's an end.
  candidates = backward.unreached_in_turn(names)
  ends = backward.unreached_in_turn(candidates.reversed())
  proof backward.two_passes_leave_no_way(candidates, candidates.reversed(), ends)
  proof @reach_is_transitive()

  reached = @follow(ends)
  proof @ends_reach_their_cycles(names, ends, reached)
  reached.intersection(Set.of(names))
}

// Whether none of these names leads to a later one.
spec fn Links.never_reach_on(self, names: [Text]) -> Bool {
  every j in 0..names.size, i in 0..j { not @reach(names[i], names[j]) }
}

// Each of `names` that no earlier one leads to. No link is followed twice.
fn Links.unreached_in_turn(self, names: [Text]) -> List<Text> {
  proved require every name in names { @knows(name) }

  claim never panics
  claim terminates
  claim every name in names {
    any first in result { @reach(first, name) }
  }

  claim every first in result { names.has(first) }
  claim every first in result, i in 0..names.size {
    if @reach(names[i], first) { names[..i + 1].has(first) }
  }

  claim @never_reach_on(result)

  var unfollowed = copy self, reached = Set<Text>(), kept = List<Text>()
  for done, name in names {
    invariant every a: Text { unfollowed.knows(a) == @knows(a) }
    invariant every a: Text, b: Text { unfollowed.has(a, b) == (@has(a, b) and not reached.has(a)) }
    invariant @stay_within(reached)
    invariant every a: Text {
      reached.has(a) == any first in kept { @reach(first, a) }
    }

    invariant every a in names[..done] { reached.has(a) }
    invariant every first in kept { names[..done].has(first) }
    invariant every first in kept, i in 0..done {
      if @reach(names[i], first) { names[..i + 1].has(first) }
    }

    invariant @never_reach_on(kept)

    if reached.has(name) { continue }

    kept.push(name)
    found = unfollowed.follow([name])
    proof @reach_as_far_as(unfollowed)
    prove every a: Text {
      if found.has(a) { @reach(name, a) }
    }

    for source in found {
      invariant every a: Text { unfollowed.knows(a) == @knows(a) }
      invariant every a: Text, b: Text {
        unfollowed.has(a, b)
          == (@has(a, b) and not reached.has(a) and (_rest.has(a) or not found.has(a)))
      }

      unfollowed.remove_from(source)
    }

    reached.add_all(found)
    proof @reach_stays_within(reached)
  }

  kept
}

// Whether each number is one of `starts`, or has a link from an earlier one.
spec fn is_trail(targets: Targets, starts: [Int], numbers: [Int]) -> Bool {
  every i in 0..numbers.size {
    starts.has(numbers[i]) or any earlier in 0..i { leads(targets, numbers[earlier], numbers[i]) }
  }
}

// A breadth-first search. graph.reachable would hash the number at the end of each link.
fn search(targets: Targets, starts: [Int]) -> List<Int> {
  proved require is_closed(targets), every start in starts { 0 <= start < targets.size }

  claim never panics
  claim terminates
  claim every number in result { 0 <= number < targets.size }
  claim every start in starts { result.has(start) }
  claim every i in 0..result.size, to: Int {
    if leads(targets, result[i], to) { result.has(to) }
  }

  claim is_trail(targets, starts, result)

  var found = copy starts, is_found = List.filled(targets.size, false), next = 0
  for start in starts { is_found[start] = true }

  while next < found.size {
    invariant every number in found { 0 <= number < targets.size }

    // Each turn uses up a number that was found, and finding another marks it.
    decreases is_found.count(it => not it) + found.size - next

    from = found[next]
    for done, to in targets[from] {
      invariant every n in targets[from][..done] { found.has(n) }

      prove leads(targets, from, to)
      if is_found[to] { continue }
      is_found[to] = true
      found.push(to)
    }

    next += 1
  }

  found
}

proof fn Links.stays_in_group(self, starts: [Text], names: [Text], group: Set<Text>) {
  require @lead_to_each(starts, names), @confine(starts, group)
  claim every name in names { group.has(name) }

  if names.size > 0 { @stays_in_group(starts, names[..names.size - 1], group) }
}

proof fn Links.misses_group(self, starts: [Text], names: [Text], group: Set<Text>) {
  require @lead_to_each(starts, names), @is_out_of_reach(group, starts)
  claim every name in names { not group.has(name) }

  if names.size > 0 { @misses_group(starts, names[..names.size - 1], group) }
}

proof fn Links.reach_each(self, starts: [Text], names: [Text]) {
  require @lead_to_each(starts, names), every start in starts { @knows(start) }
  claim every name in names {
    any start in starts { @reach(start, name) }
  }

  if names.size > 0 { @reach_each(starts, names[..names.size - 1]) }
}

proof fn Links.reach_is_transitive(self) {
  claim every a: Text, b: Text, c: Text {
    if @reach(a, b) and @reach(b, c) { @reach(a, c) }
  }
}

proof fn Links.reach_as_far_as(self, fewer: Links) {
  require every a: Text { fewer.knows(a) == @knows(a) }
  require every a: Text, b: Text {
    if fewer.has(a, b) { @has(a, b) }
  }

  claim every a: Text, b: Text {
    if fewer.reach(a, b) { @reach(a, b) }
  }
}

proof fn Links.reach_stays_within(self, group: Set<Text>) {
  require @stay_within(group)
  claim every a: Text, b: Text {
    if group.has(a) and @reach(a, b) { group.has(b) }
  }

  prove @stay_out_of(@names_outside(group))
}

pub proof fn Links.reach_backward(self, backward: Links) {
  require every a: Text { backward.knows(a) == @knows(a) }
  require every a: Text, b: Text { backward.has(b, a) == @has(a, b) }
  claim every a: Text, b: Text {
    if @reach(a, b) { backward.reach(b, a) }
  }

  prove every group: Set<Text>, a: Text, b: Text {
    if backward.stay_out_of(group) and group.has(a) and @reach(a, b) { group.has(b) }
  } by {
    @reach_stays_within(group)
  }
}

proof fn Links.two_passes_leave_no_way(self, first: [Text], turned: [Text], second: [Text]) {
  require @never_reach_on(first), turned.size == first.size
  require every i in 0..first.size { turned[i] == first[first.size - 1 - i] }
  require every kept in second { turned.has(kept) }
  require every kept in second, i in 0..turned.size {
    if @reach(turned[i], kept) { turned[..i + 1].has(kept) }
  }

  claim every a in second, b in second {
    if @reach(a, b) { a == b }
  }
}

proof fn Links.ends_reach_their_cycles(self, names: [Text], ends: [Text], reached: Set<Text>) {
  require every end in ends { names.has(end) }
  require every name in names {
    any end in ends { @reach(name, end) }
  }

  require every a in ends, b in ends {
    if @reach(a, b) { a == b }
  }

  require every name: Text {
    reached.has(name) == any end in ends { @reach(end, name) }
  }

  claim every name in names { reached.has(name) == @is_end(name, names) }

  @reach_is_transitive()
}
