// The names that a machine has reported lately, and how many of them there's room for.
import ./names { Host, is_name }

pub const max_peers = 256

// Other machines by name, each with the time after which a report that omits it makes us forget it.
// The most recently reported come first. They're shared, so that a copy of the whole fleet is
// cheap.
pub type Peers = Frozen<Map<Text, Moment>>

// Each of `machines` that's in a report's list, once.
pub spec fn machines_among(hosts: [Host], machines: Set<Text>) -> [Text] {
  claim result.all_distinct(name => name)

  machines.keys().filter(name => hosts.any(it => it == name))
}

// Only machines count toward the limit, so that outside hosts can't get a report refused.
pub fn has_too_many(hosts: [Host], machines: Set<Text>) -> Bool {
  claim result == (machines_among(hosts, machines).size > 256)

  var found = Set<Text>()
  for done, host in hosts {
    invariant every name: Text {
      found.has(name) == (machines.has(name) and hosts[..done].any(it => it == name))
    }

    if machines.has(host) { found.add(host) }
  }

  proof pigeonhole(found.keys(), name => name, machines_among(hosts, machines))
  proof pigeonhole(machines_among(hosts, machines), name => name, found.keys())
  found.size > max_peers
}

// Whether `peers` has each reported name, up to `until`, the earlier ones whose time hasn't run
// out, and no others. When there's no room, names that aren't machines' go first, and a machine
// that has just been reported never goes. A host that couldn't be a machine is never added.
pub spec fn is_renewal(
  peers: Peers,
  earlier: Peers,
  reported: [Text],
  machines: Set<Text>,
  until: Moment,
  now: Moment,
) -> Bool {
  peers.size <= 256 and every name: Text {
    is_crowded_out = not peers.has(name)
      and peers.size == 256
      and (not machines.has(name)
        or (not reported.has(name) and every kept: Text {
          if peers.has(kept) { machines.has(kept) }
        }))

    if reported.has(name) and (machines.has(name) or is_name(name)) {
      peers.get(name) == until or is_crowded_out
    } else if earlier.get(name) is some(end) and now < end {
      peers.get(name) == end or is_crowded_out
    } else {
      not peers.has(name)
    }
  }
}

// Peers are remembered for a while, so that a helper that's called every few minutes stays needed
// between calls. Machines take the places first, from the newest on, so that calls to outside hosts
// can't crowd a helper out. Other names get what's left, since they may yet be registered.
pub fn renewed(
  earlier: Peers,
  reported: [Host],
  machines: Set<Text>,
  until: Moment,
  now: Moment,
) -> Peers {
  proved require machines_among(reported, machines).size <= max_peers

  claim is_renewal(result, earlier, reported, machines, until, now)

  var peers = Map<Text, Moment>(), outsiders = Map<Text, Moment>()
  for done, name in reported {
    invariant every peer: Text {
      time = if reported[..done].any(it => it == peer) { some(until) } else { none }
      if machines.has(peer) {
        peers.get(peer) == time and not outsiders.has(peer)
      } else {
        outsiders.get(peer) == (if is_name(peer) { time } else { none }) and not peers.has(peer)
      }
    }

    if machines.has(name) { peers[name] = until } else if is_name(name) { outsiders[name] = until }
  }

  proof pigeonhole(peers.keys(), name => name, machines_among(reported, machines))
  for name, end in earlier {
    invariant peers.size <= max_peers
    invariant every peer: Text {
      is_reported = reported.any(it => it == peer) and (machines.has(peer) or is_name(peer))
      is_recent = earlier.get(peer) is some(last) and now < last and not _rest.has(peer)
      time = if is_reported { some(until) } else if is_recent { earlier.get(peer) } else { none }
      if machines.has(peer) {
        not outsiders.has(peer)
          and (peers.get(peer) == time
            or (not is_reported and not peers.has(peer) and peers.size == max_peers))
      } else {
        outsiders.get(peer) == time and not peers.has(peer)
      }
    }

    if end <= now or peers.has(name) or outsiders.has(name) { continue }
    if not machines.has(name) {
      outsiders[name] = end
    } else if peers.size < max_peers {
      peers[name] = end
    }
  }

  spec of_machines = peers
  for name, end in outsiders {
    invariant of_machines.size <= peers.size <= max_peers
    invariant if of_machines.size == max_peers { identical(peers, of_machines) }
    invariant every peer: Text {
      if outsiders.has(peer) and not _rest.has(peer) {
        peers.get(peer) == outsiders.get(peer) or (not peers.has(peer) and peers.size == max_peers)
      } else {
        peers.get(peer) == of_machines.get(peer)
      }
    }

    if peers.size < max_peers { peers[name] = end }
  }

  Frozen.of(if outsiders.is_empty() { peers } else { newest_first(peers, reported, earlier) })
}

// What's registered may change before the next report, so only age may decide the order. Sorting by
// the times would get that wrong after IDLE_AFTER has been shortened.
fn newest_first(peers: Map<Text, Moment>, reported: [Host], earlier: Peers) -> Map<Text, Moment> {
  proved require every name, _ in peers { reported.any(it => it == name) or earlier.has(name) }

  claim result == peers

  var ordered = Map<Text, Moment>()
  for done, name in reported {
    invariant every peer: Text {
      ordered.get(peer)
        == if reported[..done].any(it => it == peer) { peers.get(peer) } else { none }
    }

    if peers.get(name) is some(end) { ordered[name] = end }
  }

  for name, _ in earlier {
    invariant every peer: Text {
      is_placed = reported.any(it => it == peer) or not _rest.has(peer)
      ordered.get(peer) == if is_placed { peers.get(peer) } else { none }
    }

    if peers.get(name) is some(end) { ordered[name] = end }
  }

  ordered
}
