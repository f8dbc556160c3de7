// One-way links between names, and where following them leads.
import graph

// It borrows the names, since there may be a million links among a few thousand of them.
pub type Links { targets: Map<Str, List<Str>> = Map() }

pub fn Links.new() -> Links {
  claim every source: Text, target: Text { not result.has(source, target) }

  Links {}
}

pub spec fn Links.has(self, source: Text, target: Text) -> Bool {
  @targets.get(source) is some(names) and names.has(target)
}

pub fn Links.add(edit self, source: Str, target: Str) {
  from source, target
  claim every a: Text, b: Text {
    @has(a, b) == ((old self).has(a, b) or (a == source and b == target))
  }

  @targets.get_or_insert(source, []).push(target)
}

pub fn Links.reversed(self) -> Links {
  claim every source: Text, target: Text { result.has(target, source) == @has(source, target) }

  var reversed = Links()
  for source, names in @targets {
    invariant every a: Text, b: Text { reversed.has(b, a) == (@has(a, b) and not _rest.has(a)) }

    spec before = reversed
    for done, target in names {
      invariant every a: Text, b: Text {
        reversed.has(b, a) == (before.has(b, a) or (a == source and names[..done].has(b)))
      }

      reversed.add(target, source)
    }
  }

  reversed
}

fn Links.targets_of(self, source: Text) -> List<Text> {
  claim every target: Text { result.has(target) == @has(source, target) }

  if @targets.get(source) is some(names) { names.map(name => copy name) } else { [] }
}

// Whether no link leads out of `group`.
pub spec fn Links.stay_within(self, group: Set<Text>) -> Bool {
  every source: Text, target: Text {
    if group.has(source) and @has(source, target) { group.has(target) }
  }
}

// Whether `group` has all of `starts`, and no link leads out of it.
pub spec fn Links.confine(self, starts: [Text], group: Set<Text>) -> Bool {
  @stay_within(group) and every start in starts { group.has(start) }
}

// Whether `group` has none of `starts`, and no link leads into it.
pub spec fn Links.is_out_of_reach(self, group: Set<Text>, starts: [Text]) -> Bool {
  (every start in starts { not group.has(start) }) and every source: Text, target: Text {
    if group.has(target) and @has(source, target) { group.has(source) }
  }
}

// Whether each name is one of `starts`, or has a link from an earlier name.
spec fn Links.lead_to_each(self, starts: [Text], names: [Text]) -> Bool {
  every i in 0..names.size {
    starts.has(names[i]) or any earlier in 0..i { @has(names[earlier], names[i]) }
  }
}

// Returns `starts`, and all that they lead to, however indirectly.
pub fn Links.follow(self, starts: [Text]) -> Set<Text> {
  claim every start in starts { result.has(start) }
  claim @stay_within(result)
  claim every group: Set<Text>, name: Text {
    if @confine(starts, group) and result.has(name) { group.has(name) }
  }

  claim every group: Set<Text>, name: Text {
    if @is_out_of_reach(group, starts) and group.has(name) { not result.has(name) }
  }

  reached = graph.reachable(starts, source => @targets_of(source))
  prove every group: Set<Text> {
    if @is_out_of_reach(group, starts) {
      every name in reached.keys() { not group.has(name) }
    }
  } by {
    @misses_group(starts, reached.keys(), group)
  }

  prove every group: Set<Text> {
    if @confine(starts, group) {
      every name in reached.keys() { group.has(name) }
    }
  } by {
    @stays_in_group(starts, reached.keys(), group)
  }

  reached
}

proof fn Links.stays_in_group(self, starts: [Text], names: [Text], group: Set<Text>) {
  require @lead_to_each(starts, names), @confine(starts, group)
  claim every name in names { group.has(name) }

  if names.size > 0 { @stays_in_group(starts, names[..names.size - 1], group) }
}

proof fn Links.misses_group(self, starts: [Text], names: [Text], group: Set<Text>) {
  require @lead_to_each(starts, names), @is_out_of_reach(group, starts)
  claim every name in names { not group.has(name) }

  if names.size > 0 { @misses_group(starts, names[..names.size - 1], group) }
}
