// The route by which managers see avoided costs.
import error
import json { Json }
import time { Date }
import server/http { Request }
import server/verbs { Verbs }
import ./access { Manager }
import ./savings { Money, Period, ProjectSavings }
import ./sleeps { sleeps_during }
import ./state { database }

pub fn add_routes(edit router: http.Router<Text>) { router.read("GET /savings", show) }

// The first and last days, in UTC. Without one, the report is open at that end.
data Days is http.Query { from: Date?, to: Date? }
data Savings is Json { projects: List<ProjectSavings>, total: Money }

fn show(_: Manager, request: Request, days: Days) -> Savings {
  if days.from is some(first) and days.to is some(last) and first > last {
    fail error.bad_request("`from` is after `to`")
  }

  now = Clock.now()
  period = Period {
    start: days.from?.start_of_day() else Moment.epoch(),
    end: if days.to is some(last) { last.start_of_day() + 24h } else { now },
  }

  database.read(request, state => {
    projects = savings.by_project(sleeps_during(state, period, now), period)
    Savings { projects, total: projects.sum(it => it.avoided_cost) }
  })
}
