// Machines as people are shown them. Each view starts from `visible_rows`, and privacy.stet proves
// that none of them gives away a snapshot.
import format
import json { Json }
import server/http { SignedIn }
import server/members { Members }
import ./access
import ./fleet { Fleet }
import ./machine { HourlyCost, Machine }
import ./peers { Peers }
import ./startup { Starts }
import ./state { State }

pub type Status = awake | warned | stopping | asleep

pub data Summary is Json {
  name: Text,
  owner: Text,
  project: Text,
  hourly_cost: HourlyCost,
  status: Status,
  stop_after: Moment?,
  needed: Bool,
  silent: Bool,
  pinned_until: Moment?,
  wake_until: Moment?,
  reported_at: Moment,
}

pub data SavedSnapshot { location: Text, confirmed_at: Moment }

pub data Details is Json {
  summary: format.Flat<Summary>,
  kept_awake_by: List<Text>,
  connections: List<Text>,
  working_for: List<Text>,
  needs: List<Text>,
  needed_by: List<Text>,
  unsaved_work: Bool,  // that isn't in a snapshot
  last_snapshot: SavedSnapshot?,
}

pub fn visible_rows(state: State, caller: SignedIn<Text>) -> List<(Text, Machine)> {
  state.machines.all()
    .to_list()
    .map(((name, machine)) => (name, access.as_seen_by(caller, machine)))
}

pub fn summaries(
  state: State,
  caller: SignedIn<Text>,
  people: Members,
  now: Moment,
) -> List<Summary> {
  all = Map.of_pairs(visible_rows(state, caller))
  needed = fleet.needed(all, now)
  all.map((name, machine) => summary(name, machine, needed.has(name), people, now))
}

pub fn warnings(
  state: State,
  caller: SignedIn<Text>,
  people: Members,
  now: Moment,
) -> List<Summary> {
  all = Map.of_pairs(visible_rows(state, caller))
  needed = fleet.needed(all, now)
  all.filter_map((name, machine) => {
    is_flagged = machine.has_warning() or machine.is_silent(now)
    if machine.owner != caller.id or not is_flagged { return none }
    summary(name, machine, needed.has(name), people, now)
  })
}

pub fn details(
  state: State,
  name: Text,
  caller: SignedIn<Text>,
  people: Members,
  now: Moment,
) -> Details? {
  all = Map.of_pairs(visible_rows(state, caller))
  machine = try all.get(name)
  kept_awake_by = fleet.kept_awake_by(all, name, now)
  Details {
    summary: format.Flat {
      value: summary(name, machine, not kept_awake_by.is_empty(), people, now),
    },
    kept_awake_by,
    connections: machines_first(machine.connections, all),
    working_for: machines_first(machine.working_for, all),
    needs: machine.needs,
    needed_by: fleet.needed_by(all, name),
    unsaved_work: machine.work is :unsaved(_),
    last_snapshot: machine.last_snapshot.map(it => SavedSnapshot {
      location: it.location,
      confirmed_at: it.confirmed_at,
    }),
  }
}

// Peers are stored by age alone. They're shown with those that are registered now at the front.
fn machines_first(peers: Peers, all: Fleet) -> List<Text> {
  peers.keys().sorted_by(name => not all.has(name))
}

pub fn starts(state: State, caller: SignedIn<Text>, now: Moment) -> Starts {
  startup.starts(Map.of_pairs(visible_rows(state, caller)), now)
}

fn summary(name: Text, machine: Machine, needed: Bool, people: Members, now: Moment) -> Summary {
  owner = people.get(machine.owner) else panic("accounts are disabled, and never removed")
  Summary {
    name,
    owner: owner.name,
    project: machine.project,
    hourly_cost: machine.hourly_cost,
    status: match machine.phase {
      :awake => :awake
      :warned(_) | :warned_after_stop(_) => :warned
      :stopping(_) => :stopping
      :asleep(_) => :asleep
    },
    stop_after: machine.deadline(),
    needed,
    silent: machine.is_silent(now),
    pinned_until: if machine.is_pinned(now) { machine.pinned_until } else { none },
    wake_until: if machine.is_asked_to_wake(now) { machine.wake_until } else { none },
    reported_at: machine.reported_at,
  }
}
