// One-way links between names, and where following them leads.
import graph

pub type Links { targets: Map<Text, Set<Text>> = Map() }

pub fn Links.new() -> Links {
  claim every from: Text, to: Text { not result.has(from, to) }

  Links {}
}

pub spec fn Links.has(self, from: Text, to: Text) -> Bool {
  @targets.get(from) is some(names) and names.has(to)
}

pub fn Links.add(edit self, from: Text, to: Text) {
  claim every a: Text, b: Text {
    @has(a, b) == ((old self).has(a, b) or (a == from and b == to))
  }

  @targets.get_or_insert_by(from, () => Set()).add(to)
}

pub fn Links.reversed(self) -> Links {
  claim every from: Text, to: Text { result.has(to, from) == @has(from, to) }

  var reversed = Links()
  for from, names in @targets {
    invariant every a: Text, b: Text { reversed.has(b, a) == (@has(a, b) and not _rest.has(a)) }

    spec before = reversed
    for to in names {
      invariant every a: Text, b: Text {
        reversed.has(b, a)
          == (before.has(b, a) or (a == from and names.has(b) and not _rest.has(b)))
      }

      reversed.add(to, from)
    }
  }

  reversed
}

fn Links.targets_of(self, from: Text) -> List<Text> {
  claim every to: Text { result.has(to) == @has(from, to) }

  if @targets.get(from) is some(names) { names.keys() } else { [] }
}

// Whether no link leads out of `group`.
pub spec fn Links.stay_within(self, group: Set<Text>) -> Bool {
  every from: Text, to: Text {
    if group.has(from) and @has(from, to) { group.has(to) }
  }
}

// Whether `group` has all of `starts`, and no link leads out of it.
pub spec fn Links.confine(self, starts: [Text], group: Set<Text>) -> Bool {
  @stay_within(group) and every start in starts { group.has(start) }
}

// Whether `group` has none of `starts`, and no link leads into it.
pub spec fn Links.is_out_of_reach(self, group: Set<Text>, starts: [Text]) -> Bool {
  (every start in starts { not group.has(start) }) and every from: Text, to: Text {
    if group.has(to) and @has(from, to) { group.has(from) }
  }
}

// Whether each name is one of `starts`, or has a link from an earlier name.
spec fn Links.lead_to_each(self, starts: [Text], names: [Text]) -> Bool {
  every i in 0..names.size {
    starts.has(names[i]) or any earlier in 0..i { @has(names[earlier], names[i]) }
  }
}

// Returns `starts`, and all that they lead to, however indirectly.
pub fn Links.follow(self, starts: [Text]) -> Set<Text> {
  claim every start in starts { result.has(start) }
  claim @stay_within(result)
  claim every group: Set<Text>, name: Text {
    if @confine(starts, group) and result.has(name) { group.has(name) }
  }

  claim every group: Set<Text>, name: Text {
    if @is_out_of_reach(group, starts) and group.has(name) { not result.has(name) }
  }

  reached = graph.reachable(starts, from => @targets_of(from))
  prove every group: Set<Text> {
    if @is_out_of_reach(group, starts) {
      every name in reached.keys() { not group.has(name) }
    }
  } by {
    @misses_group(starts, reached.keys(), group)
  }

  prove every group: Set<Text> {
    if @confine(starts, group) {
      every name in reached.keys() { group.has(name) }
    }
  } by {
    @stays_in_group(starts, reached.keys(), group)
  }

  reached
}

proof fn Links.stays_in_group(self, starts: [Text], names: [Text], group: Set<Text>) {
  require @lead_to_each(starts, names), @confine(starts, group)
  claim every name in names { group.has(name) }

  if names.size > 0 { @stays_in_group(starts, names[..names.size - 1], group) }
}

proof fn Links.misses_group(self, starts: [Text], names: [Text], group: Set<Text>) {
  require @lead_to_each(starts, names), @is_out_of_reach(group, starts)
  claim every name in names { not group.has(name) }

  if names.size > 0 { @misses_group(starts, names[..names.size - 1], group) }
}
