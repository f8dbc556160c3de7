// Which sleeping machines to start, and which of them have to wait for their helpers.
import json { Json }
import ./fleet { Fleet, is_needed, relies_on }

pub data Starts is Json { start_now: List<Text>, later: List<Text> }

spec fn is_to_start(all: Fleet, name: Text, now: Moment) -> Bool {
  all.get(name)?.phase is some(:asleep(_)) and is_needed(all, name, now)
}

spec fn is_down(all: Fleet, name: Text) -> Bool {
  all.get(name)?.phase is some(:asleep(_) | :stopping(_))
}

// Whether all that it needs outside its own cycle is up.
spec fn has_its_helpers(all: Fleet, name: Text) -> Bool {
  every helper: Text {
    if relies_on(all, :starting, name, helper) and not relies_on(all, :starting, helper, name) {
      not is_down(all, helper)
    }
  }
}

pub fn starts(all: Fleet, now: Moment) -> Starts {
  claim never panics
  claim terminates
  claim every name: Text {
    result.start_now.has(name) == (is_to_start(all, name, now) and has_its_helpers(all, name))
  }

  claim every name: Text {
    result.later.has(name) == (is_to_start(all, name, now) and not has_its_helpers(all, name))
  }

  claim result.start_now.is_sorted() and result.start_now.all_distinct(name => name)
  claim result.later.is_sorted() and result.later.all_distinct(name => name)

  needed = fleet.needed(all, now)
  down = all.keys().filter(name => all[name].phase is :asleep(_) | :stopping(_))
  prove every name: Text { down.has(name) == is_down(all, name) }
  unblocked = fleet.needs_in(all).ends_among(down)
  prove every name in down { unblocked.has(name) == has_its_helpers(all, name) }
  to_start = down.filter(name => all[name].is_asleep() and needed.has(name)).sorted()
  prove every name: Text { to_start.has(name) == is_to_start(all, name, now) }
  prove to_start.all_distinct(name => name)
  Starts {
    start_now: to_start.filter(name => unblocked.has(name)),
    later: to_start.filter(name => not unblocked.has(name)),
  }
}
