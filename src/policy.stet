// The times that an operator may set.
import settings

pub type Span = Duration where 1s <= it <= 720h

pub data Policy {
  // How long activity, or a connection, still counts after an agent has stopped reporting it.
  idle_after: Span = 30m,
  // How long an owner has between a warning and the shutdown.
  warning_time: Span = 30m,
}

// Often enough that no activity comes and goes between two sweeps.
pub fn Policy.sweep_period(self) -> Duration { min(@idle_after, 1m) }

pub fn from_settings() -> Policy {
  usual = Policy {}
  Policy {
    idle_after: span_from("IDLE_AFTER") else usual.idle_after,
    warning_time: span_from("WARNING_TIME") else usual.warning_time,
  }
}

fn span_from(name: Literal) -> Span? {
  duration = try settings.duration(name)
  Span.of(duration) else fail settings.invalid(name, "it must be from 1s to 30d")
}

// The policy that the server was started with.
pub fn current() -> Policy { settings.Given<Policy>.get() }
