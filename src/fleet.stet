// Which machines are needed, found by tracing outward from the ones that are in use.
import ./links { Links }
import ./machine { Machine }

pub type Fleet = Map<Text, Machine>  // by name

// What a trace is for, which decides the dependencies that it follows. A sleeping machine depends
// on its declared needs only while it's needed, but no trace has to test for that.
pub type Purpose =
  // A sleeper's needs count, since tracing from those in use only reaches it if it's needed.
  | staying_awake
  // They don't count, since whatever relies on a machine that may stop isn't needed.
  | stopping
  // Only declared needs count, whatever a machine's status is.
  | starting

// Its owner may declare it, or either end's agent report it.
pub spec fn depends_on(fleet: Fleet, purpose: Purpose, user: Text, helper: Text) -> Bool {
  using = fleet.get(user) else return false
  helping = fleet.get(helper) else return false
  is_declared = using.needs.has(helper)
  is_reported = using.connections.has(helper) or helping.working_for.has(user)
  match purpose {
    :staying_awake => is_declared or (is_reported and not using.is_asleep())
    :stopping => (is_declared or is_reported) and not using.is_asleep()
    :starting => is_declared
  }
}

pub spec fn is_in_use(fleet: Fleet, name: Text, now: Moment) -> Bool {
  fleet.get(name) is some(machine) and machine.is_in_use(now)
}

// Whether no machine outside the group depends on one inside it.
pub spec fn is_self_contained(fleet: Fleet, purpose: Purpose, group: Set<Text>) -> Bool {
  every user: Text, helper: Text {
    if group.has(helper) and depends_on(fleet, purpose, user, helper) { group.has(user) }
  }
}

// Whether `user` is `helper`, or depends on it, however indirectly. That's so exactly when no
// self-contained group can have the helper without the user.
pub spec fn relies_on(fleet: Fleet, purpose: Purpose, user: Text, helper: Text) -> Bool {
  opaque
  every group: Set<Text> {
    if is_self_contained(fleet, purpose, group) and group.has(helper) { group.has(user) }
  }
}

// Whether it's in use, or a machine that's in use relies on it.
pub spec fn is_needed(fleet: Fleet, name: Text, now: Moment) -> Bool {
  any user: Text {
    relies_on(fleet, :staying_awake, user, name) and is_in_use(fleet, user, now)
  }
}

// Whether none of these machines is in use, and only they depend on each other.
pub spec fn is_abandoned(fleet: Fleet, group: Set<Text>, now: Moment) -> Bool {
  is_self_contained(fleet, :staying_awake, group)
    and every name in group { not is_in_use(fleet, name, now) }
}

// Whether these links are just the fleet's dependencies.
spec fn are_dependencies(links: Links, fleet: Fleet, purpose: Purpose) -> Bool {
  (every name: Text { links.knows(name) == fleet.has(name) }) and every user: Text, helper: Text {
    links.has(user, helper) == depends_on(fleet, purpose, user, helper)
  }
}

// A link from each machine to each helper that stays awake if it's needed.
fn dependencies_in(fleet: Fleet) -> Links {
  claim are_dependencies(result, fleet, :staying_awake)

  var links = Links(fleet.keys())
  for name, machine in fleet {
    invariant every user: Text, helper: Text {
      links.has(user, helper)
        == (fleet.get(user) is some(using)
          and fleet.get(helper) is some(helping)
          and ((not _rest.has(user) and using.connections.has(helper))
            or (not _rest.has(helper) and helping.working_for.has(user))))
    }

    links.add(machine.working_for, name, machine.connections)
  }

  unlink_sleepers(edit links, fleet)
  link_needs(edit links, fleet)
  links
}

// A link from each machine to each of its declared needs.
pub fn needs_in(fleet: Fleet) -> Links {
  claim every name: Text { result.knows(name) == fleet.has(name) }
  claim every user: Text, helper: Text {
    result.reach(user, helper) == (fleet.has(helper) and relies_on(fleet, :starting, user, helper))
  }

  var links = Links(fleet.keys())
  link_needs(edit links, fleet)
  links
}

fn unlink_sleepers(edit links: Links, fleet: Fleet) {
  claim every name: Text { links.knows(name) == (old links).knows(name) }
  claim every user: Text, helper: Text {
    links.has(user, helper)
      == ((old links).has(user, helper) and fleet.get(user)?.is_asleep() != true)
  }

  for name, machine in fleet {
    invariant every user: Text, helper: Text {
      links.has(user, helper)
        == ((old links).has(user, helper)
          and (_rest.has(user) or fleet.get(user)?.is_asleep() != true))
    }

    if machine.is_asleep() { links.remove_from(name) }
  }
}

fn link_needs(edit links: Links, fleet: Fleet) {
  proved require every name: Text { links.knows(name) == fleet.has(name) }

  claim every name: Text { links.knows(name) == fleet.has(name) }
  claim every user: Text, helper: Text {
    links.has(user, helper)
      == ((old links).has(user, helper)
        or (fleet.get(user) is some(using) and using.needs.has(helper) and fleet.has(helper)))
  }

  for name, machine in fleet {
    invariant every user: Text, helper: Text {
      links.has(user, helper)
        == ((old links).has(user, helper)
          or (not _rest.has(user)
            and fleet.get(user) is some(using)
            and using.needs.has(helper)
            and fleet.has(helper)))
    }

    links.add_from(name, machine.needs)
  }
}

// The trace behind `needed` and `relations_of`. Its claims are only steps toward theirs.
fn trace_need(links: Links, fleet: Fleet, now: Moment) -> Set<Text> {
  proved require are_dependencies(links, fleet, :staying_awake)

  claim never panics
  claim terminates
  claim every name: Text {
    result.has(name) == (fleet.has(name) and is_needed(fleet, name, now))
  }

  in_use =
    fleet.filter_map((name, machine) => if machine.is_in_use(now) { copy name } else { none })
  proof reach_is_reliance(links, fleet, :staying_awake)
  links.follow(in_use)
}

// The machines that are in use, and all that they depend on.
pub fn needed(fleet: Fleet, now: Moment) -> Set<Text> {
  claim never panics
  claim terminates
  claim every name: Text {
    result.has(name) == (fleet.has(name) and is_needed(fleet, name, now))
  }

  trace_need(dependencies_in(fleet), fleet, now)
}

// How the other machines stand to one of them, for the order of stopping.
pub data Relations {
  dependents: Set<Text>,  // those that rely on it, including itself
  helpers: Set<Text>,     // those that it relies on, including itself
}

// Returns none if it's needed, since then it has no place in that order.
pub fn relations_of(fleet: Fleet, name: Text, now: Moment) -> Relations? {
  require fleet.has(name)

  claim never panics
  claim terminates
  claim (result is none) == is_needed(fleet, name, now)
  claim if result is some(Relations { dependents, helpers }) {
    every other: Text {
      dependents.has(other) == relies_on(fleet, :stopping, other, name)
        and helpers.has(other) == (fleet.has(other) and relies_on(fleet, :stopping, name, other))
        and (if dependents.has(other) { fleet.has(other) })
    }
  }

  var links = dependencies_in(fleet)
  needed = trace_need(links, fleet, now)
  if needed.has(name) { return none }

  unlink_sleepers(edit links, fleet)
  backward = links.reversed()
  proof reach_is_reliance(links, fleet, :stopping)
  proof links.reach_backward(backward)
  proof backward.reach_backward(links)
  Relations { dependents: backward.follow([name]), helpers: links.follow([name]) }
}

// The machines in use that keep this one awake, which may include itself.
pub fn kept_awake_by(fleet: Fleet, name: Text, now: Moment) -> List<Text> {
  require fleet.has(name)

  claim never panics
  claim terminates

  dependents = dependencies_in(fleet).reversed().follow([name])
  dependents.keys().filter(user => fleet[user].is_in_use(now))
}

// The machines that list this one among their needs.
pub fn needed_by(fleet: Fleet, name: Text) -> List<Text> {
  claim every user: Text {
    result.has(user) == (fleet.get(user) is some(using) and using.needs.has(name))
  }

  fleet.filter_map((user, using) => if using.needs.has(name) { copy user } else { none })
}

// ---- What `is_needed` promises, in other words

// Whether each machine in the list depends on the next.
pub spec fn is_chain(fleet: Fleet, purpose: Purpose, chain: [Text]) -> Bool {
  chain.size > 0 and every i in 1..chain.size { depends_on(fleet, purpose, chain[i - 1], chain[i]) }
}

// A machine is needed if one that's in use depends on it, however indirectly.
pub proof fn helpers_are_needed(fleet: Fleet, chain: [Text], now: Moment) {
  require is_chain(fleet, :staying_awake, chain), is_in_use(fleet, chain[0], now)
  claim needed(fleet, now).has(chain[chain.size - 1])

  chains_are_reliance(fleet, :staying_awake, chain)
}

// Machines that only keep each other busy aren't needed.
pub proof fn abandoned_are_not_needed(fleet: Fleet, group: Set<Text>, now: Moment) {
  require is_abandoned(fleet, group, now)
  claim every name in group { not is_needed(fleet, name, now) }
}

// None of the machines that aren't needed is in use, and only they depend on each other.
pub proof fn the_rest_are_abandoned(fleet: Fleet, now: Moment) {
  claim is_abandoned(fleet, Set.of(fleet.keys()).difference(needed(fleet, now)), now)

  reliance_is_transitive(fleet, :staying_awake)
}

// ---- Steps for other proofs, which promise nothing by themselves

pub proof fn chains_are_reliance(fleet: Fleet, purpose: Purpose, chain: [Text]) {
  require is_chain(fleet, purpose, chain)
  claim relies_on(fleet, purpose, chain[0], chain[chain.size - 1])

  if chain.size > 1 { chains_are_reliance(fleet, purpose, chain[..chain.size - 1]) }
}

proof fn reach_is_reliance(links: Links, fleet: Fleet, purpose: Purpose) {
  require are_dependencies(links, fleet, purpose)
  claim every user: Text, helper: Text {
    links.reach(user, helper) == (fleet.has(helper) and relies_on(fleet, purpose, user, helper))
  }
}

pub proof fn reliance_is_transitive(fleet: Fleet, purpose: Purpose) {
  claim every a: Text, b: Text, c: Text {
    if relies_on(fleet, purpose, a, b) and relies_on(fleet, purpose, b, c) {
      relies_on(fleet, purpose, a, c)
    }
  }
}

pub proof fn same_dependencies_rely_alike(first: Fleet, second: Fleet) {
  require every purpose: Purpose, user: Text, helper: Text {
    depends_on(first, purpose, user, helper) == depends_on(second, purpose, user, helper)
  }

  claim every purpose: Purpose, user: Text, helper: Text {
    relies_on(first, purpose, user, helper) == relies_on(second, purpose, user, helper)
  }
}
