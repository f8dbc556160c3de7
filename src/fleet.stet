// Which machines are needed, found by tracing outward from the ones that are in use.
import ./links { Links }
import ./machine { Machine }

pub type Fleet = Map<Text, Machine>  // by name

// Its owner may declare it, or either end's agent report it. A sleeping machine depends on nothing.
pub spec fn depends_on(fleet: Fleet, user: Text, helper: Text) -> Bool {
  fleet.get(user) is some(using)
    and not using.is_asleep()
    and fleet.get(helper) is some(helping)
    and (using.needs.has(helper) or using.connections.has(helper) or helping.working_for.has(user))
}

pub spec fn is_in_use(fleet: Fleet, name: Text, now: Moment) -> Bool {
  fleet.get(name) is some(machine) and machine.is_in_use(now)
}

// Whether no machine outside the group depends on one inside it.
pub spec fn is_self_contained(fleet: Fleet, group: Set<Text>) -> Bool {
  every user: Text, helper: Text {
    if group.has(helper) and depends_on(fleet, user, helper) { group.has(user) }
  }
}

// Whether `user` is `helper`, or depends on it, however indirectly. That's so exactly when no
// self-contained group can have the helper without the user.
pub spec fn relies_on(fleet: Fleet, user: Text, helper: Text) -> Bool {
  every group: Set<Text> {
    if is_self_contained(fleet, group) and group.has(helper) { group.has(user) }
  }
}

// Whether it's in use, or a machine that's in use relies on it.
pub spec fn is_needed(fleet: Fleet, name: Text, now: Moment) -> Bool {
  any user: Text { relies_on(fleet, user, name) and is_in_use(fleet, user, now) }
}

// Whether none of these machines is in use, and only they depend on each other.
pub spec fn is_abandoned(fleet: Fleet, group: Set<Text>, now: Moment) -> Bool {
  is_self_contained(fleet, group) and every name in group { not is_in_use(fleet, name, now) }
}

// A link from each machine to each helper that it depends on.
fn dependencies_in(fleet: Fleet) -> Links {
  claim every user: Text, helper: Text {
    result.has(user, helper) == depends_on(fleet, user, helper)
  }

  var links = Links(fleet.keys())
  for name, machine in fleet {
    invariant every user: Text, helper: Text {
      links.has(user, helper)
        == (fleet.get(user) is some(using)
          and fleet.get(helper) is some(helping)
          and ((not _rest.has(user) and (using.needs.has(helper) or using.connections.has(helper)))
            or (not _rest.has(helper) and helping.working_for.has(user))))
    }

    links.add(machine.working_for, name, machine.connections)
    links.add_from(name, machine.needs)
  }

  spec reported = links
  for name, machine in fleet {
    invariant every user: Text, helper: Text {
      links.has(user, helper)
        == (reported.has(user, helper)
          and (_rest.has(user) or fleet.get(user)?.is_asleep() == false))
    }

    if machine.is_asleep() { links.remove_from(name) }
  }

  links
}

// The machines that are in use, and all that they depend on.
pub fn needed(fleet: Fleet, now: Moment) -> Set<Text> {
  claim never panics
  claim terminates
  claim every name: Text {
    if is_in_use(fleet, name, now) { result.has(name) }
  }

  claim every user: Text, helper: Text {
    if result.has(user) and depends_on(fleet, user, helper) { result.has(helper) }
  }

  // Machines that only keep each other busy aren't needed.
  claim every group: Set<Text>, name: Text {
    if is_abandoned(fleet, group, now) and group.has(name) { not result.has(name) }
  }

  in_use =
    fleet.filter_map((name, machine) => if machine.is_in_use(now) { copy name } else { none })
  dependencies_in(fleet).follow(in_use)
}

// How the other machines stand to one of them.
pub data Relations {
  dependents: Set<Text>,   // those that rely on it, including itself
  dispensable: Set<Text>,  // those that it doesn't rely on
}

pub fn relations_of(fleet: Fleet, name: Text) -> Relations {
  require fleet.has(name)

  claim never panics
  claim terminates
  claim result.dependents.has(name) and is_self_contained(fleet, result.dependents)
  claim every user: Text { result.dependents.has(user) == relies_on(fleet, user, name) }
  claim is_self_contained(fleet, result.dispensable)
  claim every other: Text {
    result.dispensable.has(other) == (fleet.has(other) and not relies_on(fleet, name, other))
  }

  links = dependencies_in(fleet)
  Relations {
    dependents: links.reversed().follow([name]),
    dispensable: Set.of(fleet.keys()).difference(links.follow([name])),
  }
}

// The machines in use that keep this one awake, which may include itself.
pub fn kept_awake_by(fleet: Fleet, name: Text, now: Moment) -> List<Text> {
  require fleet.has(name)

  claim never panics
  claim terminates

  dependents = dependencies_in(fleet).reversed().follow([name])
  dependents.keys().filter(user => fleet[user].is_in_use(now))
}

// The machines that list this one among their needs.
pub fn needed_by(fleet: Fleet, name: Text) -> List<Text> {
  claim every user: Text {
    result.has(user) == (fleet.get(user) is some(using) and using.needs.has(name))
  }

  fleet.filter_map((user, using) => if using.needs.has(name) { copy user } else { none })
}

// Whether each machine in the list depends on the next.
pub spec fn is_chain(fleet: Fleet, chain: [Text]) -> Bool {
  chain.size > 0 and every i in 1..chain.size { depends_on(fleet, chain[i - 1], chain[i]) }
}

// A machine is needed if one that's in use depends on it, however indirectly.
pub proof fn helpers_are_needed(fleet: Fleet, chain: [Text], now: Moment) {
  require is_chain(fleet, chain), is_in_use(fleet, chain[0], now)
  claim needed(fleet, now).has(chain[chain.size - 1])

  if chain.size > 1 { helpers_are_needed(fleet, chain[..chain.size - 1], now) }
}

pub proof fn chains_are_reliance(fleet: Fleet, chain: [Text]) {
  require is_chain(fleet, chain)
  claim relies_on(fleet, chain[0], chain[chain.size - 1])

  if chain.size > 1 { chains_are_reliance(fleet, chain[..chain.size - 1]) }
}
