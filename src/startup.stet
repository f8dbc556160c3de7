// Which sleeping machines to start, and which of them have to wait for their helpers.
import json { Json }
import ./fleet { Fleet, is_needed, relies_on }

pub data Starts is Json { start_now: List<Text>, later: List<Text> }

spec fn is_to_start(all: Fleet, name: Text, now: Moment) -> Bool {
  all.get(name)?.phase is some(:asleep(_)) and is_needed(all, name, now)
}

// Whether all that it needs outside its own cycle is up.
spec fn has_its_helpers(all: Fleet, name: Text) -> Bool {
  every helper: Text {
    if relies_on(all, :starting, name, helper) and not relies_on(all, :starting, helper, name) {
      all.get(helper)?.phase is not some(:asleep(_) | :stopping(_))
    }
  }
}

pub fn starts(all: Fleet, now: Moment) -> Starts {
  claim never panics
  claim terminates
  claim every name: Text {
    result.start_now.has(name) == (is_to_start(all, name, now) and has_its_helpers(all, name))
  }

  claim every name: Text {
    result.later.has(name) == (is_to_start(all, name, now) and not has_its_helpers(all, name))
  }

  needed = fleet.needed(all, now)
  down = all.filter_map((name, machine) => {
    if machine.phase is :asleep(_) | :stopping(_) { copy name } else { none }
  })

  unblocked = fleet.needs_in(all).ends_among(down)
  to_start = down.filter(name => all[name].is_asleep() and needed.has(name)).sorted()
  Starts {
    start_now: to_start.filter(name => unblocked.has(name)),
    later: to_start.filter(name => not unblocked.has(name)),
  }
}
