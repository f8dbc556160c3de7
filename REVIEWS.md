# Reviews

## 2027-01-07, at b948234
One small bug was found. Nothing was found that stops a needed machine, loses data or panics.

### What was tried
Against the built server, mostly with `IDLE_AFTER` and `WARNING_TIME` of a few seconds:
- The routes on machines, people and savings as a stranger, an agent, another scientist and a manager.
  Six handovers racing a removal and a report, a repeated handover, 300 key changes, and a restart
  after the first admin was removed.
- Odd names, projects, costs, pins and addresses, and savings for days from year 0 to 9999. In a scene
  that isn't committed, a sleep of ten years, asked for by day and by month after a restart.
- Real silences of five minutes, with handovers during them. A mail relay that's down. Data saved by
  7e4f7a9, opened by this build.
- The densest fleet of 2,000, all warned, with 64 readers at once and then an outage of five minutes.
  It took 390 MB, and every warning started over. slow/load.py passes, at 40 s for its worst shape.

### Bug
**A newer connection is forgotten ahead of 255 older ones.** It's minor, since the machine that loses
its user was only just registered, which keeps it awake for as long anyway.
- Input: register `nb`, and `w000` to `w255`. Within `IDLE_AFTER`, and a few seconds apart, `nb` reports
  that it's calculating, with `connections` of `w000` to `w254`, and then with `["db"]`. Register `db`.
  Then `nb` reports `["w255"]`.
- Right answer: one of `w000` to `w254` is forgotten, and `db` stays. NOTES.md says that past 256, "names
  that aren't registered are forgotten first, and then the oldest", and `db` is registered by then.
- What it did: `GET /machines/nb` lists all 256 `w` machines and not `db`. `nb` leaves `db`'s
  `kept_awake_by`.

### For the owner to decide
README.md or NOTES.md allows each of these, and each was seen. They could still hurt someone.

Costs:
1. **A handover can cost a project a whole sleep's savings,** though rule 15 says that it changes no
   avoided cost. A machine is told to `stop` and is handed over. Its agent sends its usual report while
   it winds down, gets `stay_awake`, and then confirms the stop. That sleep counts for nothing. The same
   calls without the handover count in full. This goes with the open question in NOTES.md.
2. **A machine that's told to stop, and powers off without confirming, gets its cycle started again.**
   `a` and `b` need each other, both are told to stop, and only `a` confirms. Five minutes later `b` is
   silent, so `a` is in `start_now`, though nobody wants it. The owner is emailed about `b`.
3. **Anyone can have my sleeping machine started.** Bob gets 403 for waking it, but lists it as a need
   of his own busy machine, and it's in `start_now`.
4. **A wrong hourly cost stays in the savings for good.** Anyone may register any cost up to 10,000
   under any project, and removing the machine keeps what it has counted.

A helper that's told to stop while it may be wanted:

5. **A person who has handed a machine over can still speak for it** with a kept key, until that's
   replaced. The old key marked the new owner's calculating machine as stopped, and its helper got `stop`.
6. **A helper that's reported by its full name or with a port isn't kept awake.** A calculating
   machine called on `db-1.corp.example` and `db-1:5432`, and `db-1` got `stop`. README.md tells agents
   to "pass on whatever addresses you see", and nothing shows that they matched no machine.
7. **Anyone can turn an outside host into a sleeping machine.** Ann's `db` stayed awake while it worked
   for `10.0.0.5`. Bob registered that name and said that it had stopped, and `db` got `stop` while still
   serving it. Any work for a sleeping machine goes the same way, as when one wakes without its agent.
8. **A pinned, calculating machine loses a helper that it hasn't called for `IDLE_AFTER`,** unless
   that's a declared need.
9. **A shared machine with 257 registered users has all of its report refused,** so a helper that only
   it names got `stop`.

Warnings and saved work:

10. **A machine is told to stop even if its warning was never delivered,** as when the relay is down.
    An account may also have an address that's never mailed, such as `a%b!c@example.com`. Only the log
    says so.
11. **Removing a machine forgets where its last snapshot is,** even if that's the only copy of its
    work. Removing it and registering it again is the only way to change its cost or project.

The limit on dense fleets, which the owner has accepted, is real too. With 256 names in each list and
all 2,000 machines due, a minute's reports would take about 84 s, going by 200 of them.

## 2027-01-07, at 9031351
One bug was found, which keeps an abandoned group running for good. The code hasn't changed since the
review above, so this one looked elsewhere.

### What was tried
- Against the built server: agents whose snapshots take time while their work keeps changing, repeats
  under an idempotency key, malformed reports, thousands of bad keys, old sessions and odd settings. A
  mail relay with TLS and a login, with bad addresses among good ones, and one without TLS.
- The data folder behind a link, replaced while in use, opened by a second server, and with each file
  damaged. Just one case lost data without refusing to start: a journal that's cut short after a kill,
  which the store takes for a torn write.
- The densest fleet for 15 rounds of reports, and then with the longest snapshots, all warned, stopped
  and asked to wake. It took about 400 MB of memory, and up to 660 MB of disk.
- In scenes that aren't committed, with the default times: shutdowns that go wrong, a full disk, two
  outages in a row, and a clock that jumps ahead and is corrected.

### Bug
**Machines that only keep each other busy never stop, if their work keeps changing and their saves
overlap.** They're asked for snapshots without end.
- Input: register `a` and `b`. Nobody uses or pins them. Each reports every minute, `b` 30 s after `a`,
  with `human_activity` and `calculating` false, and the other in both `connections` and `working_for`.
  Each of those reports has a new `unsaved_work` revision, as when they write to each other. The agents
  do as README.md says. On `save_snapshot` they hold writes off, take 40 s to save, confirm the snapshot
  (204), and report that same revision at once. On `stay_awake` they carry on.
- Right answer: both are told to stop soon after their deadline, with their work saved. SPEC.md says that
  such machines count as idle, and that abandoned groups are shut down. Rule 2 in NOTES.md says that they
  "don't stay awake at our expense", and README.md that "every abandoned group does stop in the end".
- What it did: the report after each snapshot gets `stay_awake`, and the next gets `save_snapshot` again.
  A day after the deadline, they had confirmed 2,877 snapshots and neither had been told to stop. Both
  were still `warned`, with `needed` false, and the owner had only the first warning's email.
- It doesn't take exact timing. Ten machines, with random offsets and random saves of one to five minutes,
  took about 4,100 snapshots in a day's worth of calls, and none stopped. That was so in all four runs:
  three with each linked to all the others, and one with a scheduler and nine workers.
- The same two agents stop within 80 s if they aren't linked, or if their saves take 20 s.

### For the owner to decide
Each of these was seen, and nothing in README.md or NOTES.md plainly rules it out. The numbers go on
from the list above.

A machine that's told to stop while it may be wanted:

12. **A refused report's activity is lost.** With the disk full for three minutes, a warned machine's
    reports of a person at work got 507. Its next report was quiet, and got `stop`. README.md doesn't tell
    agents to carry a failed report's activity over to the next.
13. **Replacing a sleeping machine's key, as README.md advises after a handover, hides its waking.** It
    boots with the old key and gets 401. While someone used it, it stayed in `start_now`, its avoided cost
    grew, and the helper that worked for it got `stop`. It isn't in its owner's `GET /warnings`.
14. **A snapshot outlasts work for a busy machine,** though it doesn't outlast the machine's own activity.
    A helper served a calculating machine after its snapshot, and later got `stop` with no new one. That
    loses work only if its agent's revision misses a change.

Machines that run on, or don't start:

15. **Machines that know each other only by address keep each other awake for good.** Two idle ones had
    `10.0.0.1:41000` and the like in `working_for`, which counts as real activity. Nothing shows why. This
    is the other side of 6. Any outside host in that list, such as a monitor, counts the same way.
16. **Nobody is told of a shutdown that's stuck.** An agent never confirmed its snapshot. A day later its
    machine and Bob's helper were both still running, with no further email. The helper showed `needed`
    false, and nothing about what it was waiting for.
17. **A helper that's told to stop, and powers off without confirming, blocks the morning's wake.** Bob's
    `db` stays `stopping`, so Ann's `nb` stays in `later` and `start_now` is empty. Waking `db` gets 409,
    and Ann gets 403 for saying that it has stopped. Bob has only the night's email about its silence.

Costs:

18. **One report between `POST /agent/stopped` and the power going off loses the whole sleep.** The machine
    counts as awake and then silent. Ten hours later it had saved nothing, and its helper was still needed.
19. **The loss in 1 needs no handover.** `a` calls on `b`, `b` on `c` and `c` on `a`, and all get `stop`.
    `a` confirms. `c` reports as it winds down, gets `stay_awake`, and confirms. Its sleep counts for nothing.
20. **A clock that's wrong for two minutes leaves its mark.** With it ten days ahead, a machine woke from
    an hour's sleep. After the correction, March still showed 241 hours asleep, which nothing can remove.
    Three hours later the quiet machine still counted as active.

Running the service:

21. **Only the latest snapshot's location is kept,** even if the earlier work was never restored. See 11.
22. **A forgotten password or a mistaken removal can't be put right.** No route resets a password, changes
    a role or lets someone back in, and adding a removed person's address again gets 409.
23. **The script that polls `GET /starts` needs a person's session.** That ends after 30 days, and an unused
    one got 401 after 20 more logins by the same person. README.md mentions neither.
24. **A mail relay without TLS gets no mail,** and README.md doesn't say that it's needed. The server starts,
    `/healthz` is fine, and machines are told to stop, as in 10.

### Found by the gate afterwards, and fixed
**With the densest fleet, on a busy machine, a write could get 500 for its CPU time.** test/run.py saw it in
a handover, soon after a sweep had warned all 2,000 machines. Every route that writes now has `write_limits`,
from src/state.stet. Other requests still wait while the store copies such a sweep's change, which took up
to 3 s on a development build under heavy load. The bugs above are still open.

## Since these reviews
Both bugs are fixed, and so are 1 and 19. README.md now tells agents how to avoid 6, 12, 15 and 18. The owner
has left the other cases as they are.
