# Reviews

## 2027-01-07, at b948234
One small bug was found. Nothing was found that stops a needed machine, loses data or panics.

### What was tried
Against the built server, mostly with `IDLE_AFTER` and `WARNING_TIME` of a few seconds:
- The routes on machines, people and savings as a stranger, an agent, another scientist and a manager.
  Six handovers racing a removal and a report, a repeated handover, 300 key changes, and a restart
  after the first admin was removed.
- Odd names, projects, costs, pins and addresses, and savings for days from year 0 to 9999. In a scene
  that isn't committed, a sleep of ten years, asked for by day and by month after a restart.
- Real silences of five minutes, with handovers during them. A mail relay that's down. Data saved by
  7e4f7a9, opened by this build.
- The densest fleet of 2,000, all warned, with 64 readers at once and then an outage of five minutes.
  It took 390 MB, and every warning started over. slow/load.py passes, at 40 s for its worst shape.

### Bug
**A newer connection is forgotten ahead of 255 older ones.** It's minor, since the machine that loses
its user was only just registered, which keeps it awake for as long anyway.
- Input: register `nb`, and `w000` to `w255`. Within `IDLE_AFTER`, and a few seconds apart, `nb` reports
  that it's calculating, with `connections` of `w000` to `w254`, and then with `["db"]`. Register `db`.
  Then `nb` reports `["w255"]`.
- Right answer: one of `w000` to `w254` is forgotten, and `db` stays. NOTES.md says that past 256, "names
  that aren't registered are forgotten first, and then the oldest", and `db` is registered by then.
- What it did: `GET /machines/nb` lists all 256 `w` machines and not `db`. `nb` leaves `db`'s
  `kept_awake_by`.

### For the owner to decide
README.md or NOTES.md allows each of these, and each was seen. They could still hurt someone.

Costs:
1. **A handover can cost a project a whole sleep's savings,** though rule 15 says that it changes no
   avoided cost. A machine is told to `stop` and is handed over. Its agent sends its usual report while
   it winds down, gets `stay_awake`, and then confirms the stop. That sleep counts for nothing. The same
   calls without the handover count in full. This goes with the open question in NOTES.md.
2. **A machine that's told to stop, and powers off without confirming, gets its cycle started again.**
   `a` and `b` need each other, both are told to stop, and only `a` confirms. Five minutes later `b` is
   silent, so `a` is in `start_now`, though nobody wants it. The owner is emailed about `b`.
3. **Anyone can have my sleeping machine started.** Bob gets 403 for waking it, but lists it as a need
   of his own busy machine, and it's in `start_now`.
4. **A wrong hourly cost stays in the savings for good.** Anyone may register any cost up to 10,000
   under any project, and removing the machine keeps what it has counted.

A helper that's told to stop while it may be wanted:

5. **A person who has handed a machine over can still speak for it** with a kept key, until that's
   replaced. The old key marked the new owner's calculating machine as stopped, and its helper got `stop`.
6. **A helper that's reported by its full name or with a port isn't kept awake.** A calculating
   machine called on `db-1.corp.example` and `db-1:5432`, and `db-1` got `stop`. README.md tells agents
   to "pass on whatever addresses you see", and nothing shows that they matched no machine.
7. **Anyone can turn an outside host into a sleeping machine.** Ann's `db` stayed awake while it worked
   for `10.0.0.5`. Bob registered that name and said that it had stopped, and `db` got `stop` while still
   serving it. Any work for a sleeping machine goes the same way, as when one wakes without its agent.
8. **A pinned, calculating machine loses a helper that it hasn't called for `IDLE_AFTER`,** unless
   that's a declared need.
9. **A shared machine with 257 registered users has all of its report refused,** so a helper that only
   it names got `stop`.

Warnings and saved work:

10. **A machine is told to stop even if its warning was never delivered,** as when the relay is down.
    An account may also have an address that's never mailed, such as `a%b!c@example.com`. Only the log
    says so.
11. **Removing a machine forgets where its last snapshot is,** even if that's the only copy of its
    work. Removing it and registering it again is the only way to change its cost or project.

The limit on dense fleets, which the owner has accepted, is real too. With 256 names in each list and
all 2,000 machines due, a minute's reports would take about 84 s, going by 200 of them.
