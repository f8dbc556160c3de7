// The names that a machine has reported lately, and how many of them there's room for.
import ./names { Host, is_name }

pub const max_peers = 256

// Other machines by name, each with the time after which a report that omits it makes us forget it.
// The most recently reported come first, whether or not they're registered, since that may change
// before the next report. They're shared, so that a copy of the whole fleet is cheap.
pub type Peers = Frozen<Map<Text, Moment>>

// Each of `machines` that's in a report's list, once.
pub spec fn machines_among(hosts: [Host], machines: Set<Text>) -> [Text] {
  claim result.all_distinct(name => name)

  machines.keys().filter(name => hosts.any(it => it == name))
}

// Only machines count toward the limit, so that outside hosts can't get a report refused.
pub fn has_too_many(hosts: [Host], machines: Set<Text>) -> Bool {
  claim result == (machines_among(hosts, machines).size > 256)

  var found = Set<Text>()
  for done, host in hosts {
    invariant every name: Text {
      found.has(name) == (machines.has(name) and hosts[..done].any(it => it == name))
    }

    if machines.has(host) { found.add(host) }
  }

  proof pigeonhole(found.keys(), name => name, machines_among(hosts, machines))
  proof pigeonhole(machines_among(hosts, machines), name => name, found.keys())
  found.size > max_peers
}

// Whether `peers` has each reported name, up to `until`, the earlier ones whose time hasn't run
// out, and no others. When there's no room, names that aren't machines' go first, and a machine
// that has just been reported never goes. A host that couldn't be a machine is never added.
pub spec fn is_renewal(
  peers: Peers,
  earlier: Peers,
  reported: [Text],
  machines: Set<Text>,
  until: Moment,
  now: Moment,
) -> Bool {
  peers.size <= 256 and every name: Text {
    is_crowded_out = not peers.has(name)
      and peers.size == 256
      and (not machines.has(name)
        or (not reported.has(name) and every kept: Text {
          if peers.has(kept) { machines.has(kept) }
        }))

    if reported.has(name) and (machines.has(name) or is_name(name)) {
      peers.get(name) == until or is_crowded_out
    } else if earlier.get(name) is some(end) and now < end {
      peers.get(name) == end or is_crowded_out
    } else {
      not peers.has(name)
    }
  }
}

// Peers are remembered for a while, so that a helper that's called every few minutes stays needed
// between calls.
pub fn renewed(
  earlier: Peers,
  reported: [Host],
  machines: Set<Text>,
  until: Moment,
  now: Moment,
) -> Peers {
  proved require machines_among(reported, machines).size <= max_peers

  claim is_renewal(result, earlier, reported, machines, until, now)

  recent = newest_first(earlier, reported, machines, until, now)
  if recent.size <= max_peers { return Frozen.of(recent) }

  kept = within_limit(recent, machines)

  // The reported machines come first, and there are too few of them for one to be left out.
  prove every name in reported {
    if machines.has(name) { kept.has(name) }
  } by {
    if machines.has(name) and not kept.has(name) {
      pigeonhole(kept.keys() + [name], it => it, machines_among(reported, machines))
    }
  }

  Frozen.of(kept)
}

// The names in this report, and then the earlier ones whose time hasn't run out. Sorting by the
// times would get their ages wrong after IDLE_AFTER has been shortened.
fn newest_first(
  earlier: Peers,
  reported: [Host],
  machines: Set<Text>,
  until: Moment,
  now: Moment,
) -> Map<Text, Moment> {
  claim every name: Text {
    result.get(name)
      == if reported.any(it => it == name) and (is_name(name) or machines.has(name)) {
        some(until)
      } else if earlier.get(name) is some(end) and now < end {
        some(end)
      } else {
        none
      }
  }

  claim every j in 0..result.size, i in 0..j {
    if machines.has(result.key_at(j)) and reported.any(it => it == result.key_at(j)) {
      reported.any(it => it == result.key_at(i))
    }
  }

  var peers = Map<Text, Moment>()
  for done, name in reported {
    invariant every peer: Text {
      is_added = reported[..done].any(it => it == peer) and (is_name(peer) or machines.has(peer))
      peers.get(peer) == if is_added { some(until) } else { none }
    }

    if is_name(name) or machines.has(name) { peers[name] = until }
  }

  spec just_reported = peers
  for name, end in earlier {
    invariant every peer: Text {
      is_recent = earlier.get(peer) is some(last) and now < last and not _rest.has(peer)
      peers.get(peer)
        == if is_recent and not just_reported.has(peer) {
          earlier.get(peer)
        } else {
          just_reported.get(peer)
        }
    }

    if now < end and not peers.has(name) { peers[name] = end }
  }

  peers
}

// Machines get the places first, so that calls to outside hosts can't crowd a helper out. Other
// names get what's left, since they may yet be registered. Of each kind, the newest are kept.
fn within_limit(peers: Map<Text, Moment>, machines: Set<Text>) -> Map<Text, Moment> {
  proved require peers.size > max_peers

  claim result.size == max_peers
  claim every name: Text {
    if result.has(name) { result.get(name) == peers.get(name) }
  }

  claim every at in 0..peers.size, name: Text {
    if machines.has(peers.key_at(at)) and not result.has(peers.key_at(at)) and result.has(name) {
      machines.has(name) and peers.position(name) is some(place) and place < at
    }
  }

  for_machines = min(peers.count((name, _) => machines.has(name)), max_peers)
  var machine_places = for_machines, other_places = max_peers - for_machines
  var kept = Map<Text, Moment>()
  spec names = peers.keys()
  prove for_machines == min(names.count(it => machines.has(it)), max_peers)
  for done in 0..peers.size {
    invariant machine_places == max(for_machines - names[..done].count(it => machines.has(it)), 0)
    invariant other_places
      == max(max_peers - for_machines - (done - names[..done].count(it => machines.has(it))), 0)
    invariant kept.size == max_peers - machine_places - other_places
    invariant every name: Text {
      if kept.has(name) {
        kept.get(name) == peers.get(name)
          and peers.position(name) is some(place)
          and place < done
          and (machines.has(name) or for_machines < max_peers)
      }
    }

    invariant every at in 0..done {
      if machines.has(names[at]) and not kept.has(names[at]) {
        machine_places == 0 and for_machines == max_peers and every name: Text {
          if kept.has(name) { peers.position(name) is some(place) and place < at }
        }
      }
    }

    name = peers.key_at(done)
    edit places = if machines.has(name) { machine_places } else { other_places }
    if places > 0 {
      places -= 1
      kept[name] = peers.value_at(done)
    }
  }

  kept
}
