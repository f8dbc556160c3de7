// The times that an operator may set.
import settings

pub data Policy {
  // How long activity, or a connection, still counts after an agent has stopped reporting it.
  idle_after: Duration = 30m,
}

pub fn from_settings() -> Policy {
  Policy { idle_after: duration_from("IDLE_AFTER") else Policy {}.idle_after }
}

fn duration_from(name: Literal) -> Duration? {
  duration = try settings.duration(name)
  if not (1s <= duration <= 720h) { fail settings.invalid(name, "it must be from 1s to 30d") }
  duration
}

// The policy that the server was started with.
pub fn current() -> Policy { settings.Given<Policy>.get() }
