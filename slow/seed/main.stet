// Writes the store that slow/savings.py starts from: 2,000 machines of the given project have each
// slept as told from 00:00 to 10:00 UTC on every day of 2027 to 2031. Playing that through the
// server would take days. It's a project of its own, so that a release leaves it out.
import time
import server/rules
import server/saved_state
import server/store

type Price = Decimal(4)

// The server's table as it's saved, without the rules, which let nobody make up a sleep.
data EndedSleep { project: Text, hourly_cost: Price, start: Moment }
type Seeded { sleeps: store.Table<(Moment, Text), EndedSleep> = store.Table() }

Seeded is store.Tables

Seeded is saved_state.Stored {
  fn rules(_before: Seeded, _after: Seeded, edit _tx: saved_state.Tx) {}
}

const database = saved_state.Database<Seeded>.new()

fn main() {
  [project] = Env.args() else panic("the argument is a project's name")
  first_day = time.parse("2027-01-01T00:00:00Z") else panic("that's a time")
  with saved_state.Store = database.open() {
    for day in 0..1_826 {
      start = first_day + 24h * day
      sleep = EndedSleep { project: project.text(), hourly_cost: 1, start }
      database.change(rules.no_caller(), (state, _) => {
        for number in 0..2_000 { state.sleeps.insert((start + 10h, "worker-{number}"), sleep) }
      })
    }
  }
}
