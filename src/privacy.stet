// Proves that the views of machines say nothing of a snapshot that their caller may not see.
// Nothing calls this code.
import server/http { SignedIn }
import server/members { Members }
import ./access
import ./machine { Snapshot }
import ./startup { Starts }
import ./state { State }
import ./views { Details, Summary }

// All that the routes which show machines can tell a caller. Add a field for each new view.
data Shown { listing: List<Summary>, warnings: List<Summary>, details: Details?, starts: Starts }

fn shown_to(
  state: State,
  caller: SignedIn<Text>,
  asked: Text,
  people: Members,
  now: Moment,
) -> Shown {
  Shown {
    listing: views.summaries(state, caller, people, now),
    warnings: views.warnings(state, caller, people, now),
    details: views.details(state, asked, caller, people, now),
    starts: views.starts(state, caller, now),
  }
}

// Setting, changing or clearing a machine's last snapshot makes no difference to what anyone is
// shown, but its owner and admins. `fails nothing` rules out a refusal that would tell.
pub fn hidden_snapshot_changes_no_view(
  edit state: State,
  name: Text,
  other_snapshot: Snapshot?,
  caller: SignedIn<Text>,
  asked: Text,
  people: Members,
  now: Moment,
) -> ProofOnly<Bool> fails nothing {
  claim result

  // This doesn't ask access.stet, or a mistake there would change the rule along with the code.
  var machine = state.machines.get(name) else return proof_only(true)
  if caller.id == machine.owner or caller.role >= 2 { return proof_only(true) }

  before = shown_to(state, caller, asked, people, now)
  spec rows_before = state.machines.entries()
  visible_before = views.visible_rows(state, caller)

  machine.last_snapshot = other_snapshot
  state.machines.put(name, machine)
  spec rows_after = state.machines.entries()
  visible_after = views.visible_rows(state, caller)

  prove every i in 0..rows_before.size { rows_before[i].0 == rows_after[i].0 }
  prove every i in 0..rows_before.size {
    identical(
      access.as_seen_by(caller, rows_before[i].1),
      access.as_seen_by(caller, rows_after[i].1),
    )
  }

  // Every view starts from these rows.
  prove identical(visible_before, visible_after)
  proof_only(identical(before, shown_to(state, caller, asked, people, now)))
}
