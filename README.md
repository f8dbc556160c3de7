# Idle Analysis Machine Sweeper

A data science team keeps paying for rented notebooks, databases and workers that nobody is using. This
HTTP service finds those machines, warns their owners, and tells them to stop once their work is saved.
Managers see what that has saved for each project.

An *agent* runs on each machine, and reports once a minute whether it's busy and which other machines it
talks to. The service only answers and sends email. You supply the agents, which take the snapshots and
power their machines off, and a script that starts machines again.

## How it decides
A running machine is *in use* while it's active, pinned by its owner, or *silent*, which means five
minutes past its last report. A sleeping one is in use while a request to wake it stands. A machine is
*needed* if it's in use, or a machine that's in use depends on it, however indirectly. So a quiet database
stays awake for a busy notebook, but machines that only keep each other busy count as idle.

A machine that isn't needed goes through four statuses.
1. It's `awake` until the next *sweep*, which looks over the whole fleet once a minute.
2. It's then `warned`. Its owner hears by email, in `GET /warnings` and in the replies to its agent, and
   has `WARNING_TIME` to use it or pin it.
3. After that deadline, it waits for the machines that depend on it to stop, and saves any unsaved work
   in a snapshot. It's then told to stop, and is `stopping`. Machines that depend on each other form a
   *cycle*, and stop together.
4. Once its stop is confirmed, it's `asleep`. Its hourly cost counts as avoided until it next reports or
   is removed.

## Running it
Run `stet build`, which writes the server to tmp/main. (`stet release` makes one to ship.) This command
starts it with waits of a few seconds, so that you can watch a shutdown, and prints its emails.

```sh
ADMIN_EMAIL=admin@example.com ADMIN_PASSWORD='a long password' SMTP=log MAIL_FROM=sweeper@example.com \
  IDLE_AFTER=2s WARNING_TIME=10s tmp/main
```

The rest goes in another shell, and needs bash, curl and Python. First define three helpers, and log in.
`report` plays the agent of a machine that nobody is using.

```sh
field() { python3 -c "import json, sys; print(json.load(sys.stdin)['$1'])"; }
call() { curl -s -w '\n' -X $2 "127.0.0.1:8080$3" -H "Authorization: Bearer $1" -H 'Content-Type: application/json' -d "$4"; }
report() { call $1 POST /agent/report '{"human_activity": false, "calculating": false, "unsaved_work": '$2',
                                        "connections": [], "working_for": []}'; }
TOKEN=$(curl -s 127.0.0.1:8080/login -d 'name=admin@example.com&password=a+long+password' | field token)
```

Now paste this block, which takes about a minute. It registers an idle machine with unsaved work, and
takes it from its warning to its savings. The lines that start with `#>` show what's printed.

```sh
GPU=$(call $TOKEN POST /machines '{"name": "gpu", "project": "vision", "hourly_cost": 36}' | field agent_key)
report $GPU '"r1"'
#> {"instruction":"stay_awake","hold_writes":false}

# A sweep finds it idle, and warns its owner. The server prints the email.
sleep 6; report $GPU '"r1"'
#> {"instruction":"stay_awake","hold_writes":false,"stop_after":"…"}

# The warning runs out, but the work has to be saved first.
sleep 10; report $GPU '"r1"'
#> {"instruction":"save_snapshot","hold_writes":true,"stop_after":"…"}
call $GPU POST /agent/snapshot '{"revision": "r1", "location": "s3://snapshots/gpu"}'
report $GPU '"r1"'
#> {"instruction":"stop","hold_writes":false,"stop_after":"…"}

# The agent confirms the stop, and the machine saves a cent a second from then on.
call $GPU POST /agent/stopped
sleep 36; call $TOKEN GET /savings
#> {"projects":[{"project":"vision","hours_asleep":0.01,"avoided_cost":0.36}],"total":0.36}
```

The server reads these settings from its environment.

| Setting | What it sets |
|-|-|
| `ADMIN_EMAIL`, `ADMIN_PASSWORD` | These create the first admin. |
| `SMTP` | This is the mail relay's HOST:PORT, or `log` to print mail. It's required. |
| `MAIL_FROM` | This is the sender's address. It's required. |
| `SMTP_LOGIN` | This is user:password@HOST, if the relay needs a login. |
| `IDLE_AFTER` | Activity or a connection counts for this long after it ends, and a request to wake stands for as long. The default is 30m. |
| `WARNING_TIME` | This is the time from a warning to the shutdown. The default is 30m. |
| `HOST`, `PORT` | The server listens there. The default is 127.0.0.1:8080. |
| `HOSTS` | These are the host names that it answers to. |
| `DATA` | It keeps its data in this folder. The default is data. |

## A morning's wake
To follow this example, start the server again without `IDLE_AFTER` and `WARNING_TIME`, and go on in the
same shell.

An owner says once what each machine needs. Here `nb` needs `api`, which needs `db`, so they stay awake
for it even when it isn't calling on them, and stop after it. The last line puts all three to sleep.

```sh
register() { call $TOKEN POST /machines '{"name": "'$1'", "project": "churn", "hourly_cost": 1}' | field agent_key; }
NB=$(register nb) API=$(register api) DB=$(register db)
call $TOKEN PUT /machines/nb/needs '{"machines": ["api"]}'
#> {"needs":["api"]}
call $TOKEN PUT /machines/api/needs '{"machines": ["db"]}'
#> {"needs":["db"]}
for key in $NB $API $DB; do call $key POST /agent/stopped; done
```

In the morning, the owner asks for `nb`. This service powers nothing on, so your own script polls
`GET /starts` and starts whatever is in `start_now`. Each machine's first report lets the next start.

```sh
call $TOKEN POST /machines/nb/wake
#> {"wake_until":"…"}
call $TOKEN GET /starts
#> {"start_now":["db"],"later":["api","nb"]}
report $DB null >/dev/null; call $TOKEN GET /starts
#> {"start_now":["api"],"later":["nb"]}
report $API null >/dev/null; call $TOKEN GET /starts
#> {"start_now":["nb"],"later":[]}
report $NB null >/dev/null; call $TOKEN GET /starts
#> {"start_now":[],"later":[]}
```

- A machine stays `asleep` and listed until it reports, so the script may see one that's already
  booting. Its avoided costs run on until then.
- The request ends at `wake_until`, at that machine's report, or when it's withdrawn. If starting
  takes longer, ask again.
- The lists have every sleeping machine that's needed, including one that a busy machine merely calls
  on. A pin alone wakes nothing.
- A machine is in `later` while something that it needs, by any chain of declared needs, is `asleep`
  or `stopping`, unless that needs it in turn. So a cycle starts together.

## For agents
An agent sends its machine's key as a bearer token, and makes one call at a time. It has to start
with its machine. Until it reports, the machine counts as asleep, and work for it keeps no helper
awake.

Send `POST /agent/report` every minute. It covers all that happened since the last report that got 200.
A refused report changes nothing. So if one is refused or gets no reply, carry its activity and its names
over to the next, or the machine may be told to stop just after someone used it. Every field is required.

| Field | What it holds |
|-|-|
| `human_activity` | Whether a person used the machine |
| `calculating` | Whether it ran work of its own, such as a cell, a scheduled job or a detached job |
| `unsaved_work` | null, or a revision: a label, such as a hash, that changes whenever that work does |
| `connections` | The names of the machines that it called on, or still has a connection open to |
| `working_for` | The names of the machines whose requests it served. That isn't work of its own |

Report a machine of the fleet by its registered name alone, such as `db-1`, with no domain, port or
address. The service can't know whose an address is. A-Z are read as a-z, and anything else, such as
`db-1.corp.example` or `db-1:5432`, is an outside host.
- In `connections`, an outside host has no effect. So a helper that's reported by its address isn't
  kept awake, and may be told to stop while you're using it.
- In `working_for`, an outside host is real activity. So idle machines that report each other's
  addresses there stay awake for good, even if they report the names too.

Hosts that really are outside the fleet may be any strings. One that couldn't be a machine's name is
never remembered or shown.

Each list may name 256 different registered machines, not counting the reporter. With more, the report
gets 400 and changes nothing, so the helpers of a larger cluster should each report the link in their
own `working_for` instead. A report may take 65,536 bytes, and a larger one gets 413. If what's
carried over would pass either limit, leave out repeats and outside hosts, except for one in
`working_for`, and then the oldest names. Always keep the activity.

The reply has an `instruction`, `hold_writes`, and a `stop_after` time if the machine has been warned.
- `stay_awake`: keep running.
- `save_snapshot`: save the work, send `POST /agent/snapshot {revision, location}`, and report again.
  That gets 409 unless it's the revision that was last reported. Keep reporting during a long save,
  since five minutes of silence starts the warning over. Saving isn't `calculating`.
- `stop`: end the machine's work, with no more writes, send `POST /agent/stopped`, and power off. Its
  helpers wait for that. You may report while winding down, but after confirming, send no report until
  the machine next starts. One can't be told from waking, so it would end the sleep and its savings.

`hold_writes` is true when nothing but unsaved work, the machine's own or that of others in its cycle,
keeps it from being told to stop. From then on, hold writes off until a reply says false, even after
your own snapshot and under `stay_awake`, and keep reporting. Machines that depend on each other stop
only when all of their work is saved at the same time, so a cycle whose agents ignore this may never stop.

A hold gives way to two things.
- Let real activity write, and report it. That means a person, work of the machine's own or a request
  from an outside host. Go on reporting the machines whose writes you're holding off, in `working_for`,
  so that the hold ends if one of them is needed.
- Let another machine write its snapshot here, and store that durably. It then isn't this machine's
  unsaved work. Otherwise two machines could go on undoing each other's snapshots.

## For people
Everyone who's signed in sees every machine. A manager also sees savings, and an admin may do anything.

| Route | Who may call it | What it does |
|-|-|-|
| `POST /login {name, password}` | anyone | It returns a session's `token`. The name is an email address. |
| `GET /healthz` | anyone | It answers 200 while the server is up. |
| `POST /logout` | signed in | It ends that one session. |
| `PUT /me/password {old_password, new_password}` | signed in | It changes your password, and ends your old sessions. |
| `POST /machines {name, project, hourly_cost}` | signed in | It registers a machine, and returns its `agent_key`, just this once. To change the project or cost, remove it and register it again. |
| `GET /machines` | signed in | It lists the machines, each with its `status`. |
| `GET /machines/:name` | signed in | It adds one machine's connections, its `needs`, who it's directly `needed_by`, and what it's `kept_awake_by`. |
| `GET /warnings` | signed in | It lists your machines that are warned, stopping or silent. |
| `GET /starts` | signed in | It lists the sleeping machines that are needed, as `start_now` and `later`. |
| `PUT /machines/:name/pin {hours}`, `DELETE /machines/:name/pin` | owner | These pin a machine for up to 720 hours, and unpin it. |
| `PUT /machines/:name/needs {machines}` | owner | It replaces the machine's needs with up to 32 other registered machines, whoever owns them. |
| `POST /machines/:name/wake`, `DELETE /machines/:name/wake` | owner | These ask for a machine to be started, and withdraw that. Asking gets 409 unless it's `asleep`. |
| `POST /machines/:name/stopped` | owner | It confirms the stop of a machine that went down without saying so. |
| `POST /machines/:name/key` | owner | It replaces the agent's key. |
| `PUT /machines/:name/owner {owner}` | owner | It hands the machine to the person with that address, at once. It gets 400 unless they can sign in. |
| `DELETE /machines/:name` | owner | It removes the machine, and takes it off every list of needs. |
| `GET /savings?from=2027-03-01&to=2027-03-31` | manager | It gives the avoided costs by project. Either day may be left out. |
| `POST /people {name, password, role}`, `GET /people`, `DELETE /people/:id` | admin | These add, list and remove people. The roles are `scientist`, `manager` and `admin`. |

When someone leaves, hand each of their machines over to a colleague, or its emails reach nobody. An
admin can do that even after removing them.

```sh
call $TOKEN POST /people '{"name": "bob@example.com", "password": "a long password", "role": "scientist"}' >/dev/null
call $TOKEN PUT /machines/nb/owner '{"owner": "Bob@example.com"}'
#> {"owner":"bob@example.com"}
```

The machine keeps its status, project, cost, pin, needs, connections and any request to wake. If it has
been warned, the new owner is emailed and gets all of `WARNING_TIME`. Its agent's key outlasts both the
handover and the old owner's removal, so replace the key, and give the new one to its agent.

## Limits
- A machine that powers off without confirming counts as silent. It keeps its helpers awake, and can
  block the morning's wake, until its owner or an admin says that it has stopped.
- Such a machine can also lose its savings after a handover. Say that `gpu` costs 2 an hour, gets `stop`,
  and is handed to Bob. It reports once more, gets `stay_awake`, and powers off without confirming. It's
  `warned` by then, so its silence withdraws the warning, and seven minutes later it's `awake`. If an
  admin then says that it has stopped, that sleep counts for nothing. Without the handover, its last
  report would get `stop`, it would stay `stopping`, and each hour after the admin's word would save 2.00.
- A stuck snapshot holds up its group, with no further email.
- If a sleeping machine's key is replaced, its agent must get the new key before it next starts.
  Otherwise its reports get 401, and it goes on counting as asleep.
- Only the latest snapshot's location is kept, and it goes when the machine is removed.
- No route resets a password, changes a role or lets a removed person back in.
- The script that polls `GET /starts` needs a person's session, which can end. Have it log in again when
  it gets 401.
- The mail relay needs TLS. One without it gets no mail, and machines are still told to stop.
- The service takes 2,000 machines, with 256 others in each list of their reports, and 32 needs each.
  With all of those in use it needed 390 MB.
- Each report from a machine that's due to stop traces the whole fleet, while other writes wait.
  slow/load.py checks that the service keeps up when all 2,000 are due, with 100 helpers each, or with 32
  declared needs each. A fleet that's much denser would overload it if most of it came due at once.
- Finished sleeps are kept for good, and only those in the days asked for weigh on `GET /savings`. If
  those days have more than about three million, or a million where projects' names are very long, it
  gets 507, so ask for fewer days. slow/savings.py checks each month of five years of 2,000 nightly
  sleeps.
- If the clock is set back onto the very millisecond at which a machine's earlier sleep ended, a request
  that ends another of its sleeps then may fail.

## What's proved
`stet prove` checks the statements in this section for every input.

The proofs go by what the service has been told, so it has to trust its agents. They're about the
moment of each answer: a machine that was told to stop may go on to do so, even if it's needed by then.
They assume that Stet's libraries, such as the store, work as they say. Unless they say more, they
cover only the calls that return.

### The decisions
These are proved of the code that decides. Reading the requests and settings for that code, and sending
its answers, is only tested.

What's needed:
- The service finds exactly the machines that are needed. So those that only keep each other busy aren't.
- A machine stays active for `IDLE_AFTER` after its activity, silence or sleep ends.
- A machine's report ends any request to wake it.
- A running machine depends on its declared needs and its connections. A sleeping one depends only on
  its declared needs, and only while it's needed.
- After a report, the machine depends on each other registered one in its `connections`, and each
  running one in its `working_for` depends on it, whatever outside hosts are listed too.
- Such a connection is remembered for `IDLE_AFTER`, and goes with the first report after that. It goes
  sooner only if the machine that reported it sleeps, or that list is full with 256 registered machines.
- A well-formed report is refused exactly when one of its lists names over 256 other registered
  machines, and then it changes nothing.
- A well-formed list of needs is refused exactly when it has over 32 different names, the machine's own
  or one that isn't registered, and then it changes nothing. Otherwise the machine needs just those.
- Removing a machine takes it off every list of needs, and leaves the other names there.

Warning and stopping:
- A sweep warns each awake machine that isn't needed, and passes the warning to the email queue for its
  owner. That doesn't mean that the email arrives, and a shutdown doesn't wait for it.
- A sweep withdraws the warning of each machine that's needed, unless it's `stopping`. A report
  withdraws a warning only if the machine is needed.
- A report gets `stop` exactly when all of these hold:
  - The machine isn't needed.
  - Every machine that depends on it, however indirectly, is in a cycle with it. So a helper waits for
    its other users to stop.
  - It and the rest of that cycle are past their deadlines, and their work is saved or in a snapshot.
- While a machine is needed, even asleep, nothing that it's declared to need, however indirectly, is
  told to stop.
- A report gets `save_snapshot` exactly when the machine has unsaved work, and nothing but unsaved work
  keeps it from stopping.
- `hold_writes` is true exactly when nothing but unsaved work, the machine's own or that of others in
  its cycle, keeps it from being told to stop. So it's never true for a machine that's needed.
- A snapshot is accepted exactly when it's of the revision that was last reported. A report of unsaved
  work gets `stop` only if a snapshot of that revision is on record.

Starting:
- A sleeping machine that's needed is in `start_now` if nothing that it's declared to need, however
  indirectly, is asleep or stopping, apart from its own cycle. Otherwise it's in `later`. Nothing else is
  listed, and both lists are sorted, with no repeats.

Handing over:
- A handover makes the new person the owner. Besides that, it changes only the machine's deadline, and
  whether its owner has been told of its silence. Other machines and finished sleeps stay as they were.
- If the machine is warned or stopping, a warning for the new owner is passed to the email queue.
- Naming the present owner changes nothing, and queues no email.

Savings, privacy and tracing:
- From the sleeps that were found for a period, each project is listed once, with its exact hours and
  cost, rounded down. Two periods in a row count the same time as one that covers both.
- `GET /machines`, `GET /machines/:name`, `GET /warnings` and `GET /starts` don't show a snapshot's
  location or time, except to the machine's owner and admins. How long they take isn't covered.
  Anyone who's signed in may see whether a machine has unsaved work.
- Finding what's needed, what keeps a machine awake, whether it may stop and what to start always ends,
  and never panics, for every fleet. That it fits in the time and memory allowed is only tested.

### Every saved change
No route or job can save a change that breaks one of these. They say what can't happen, and not that a
route does what it's asked.
- A new machine belongs to whoever registered it, and its project and cost never change.
- Only its owner or an admin hands a machine over, and only to someone with an account who hasn't been
  removed.
- Only its owner or an admin changes a machine's pin, or removes the machine.
- Only its owner or an admin changes a machine's needs, except that a removed machine leaves the list.
- Only its owner or an admin asks to wake a machine, renews that or withdraws it, though the machine's
  report ends it too. Other people can still have it listed to start, if a busy machine of theirs
  depends on it.
- A warning gives all of `WARNING_TIME`. Only a handover moves its deadline, to `WARNING_TIME` from then,
  unless it was later already.
- A machine is marked as told to stop only on the terms for `stop` above.
- Unsaved work counts as in a snapshot only when a snapshot is recorded for it. Otherwise only a report
  changes what's known of a machine's work.
- An order to stop is remembered for just as long as the warning under which it was given, whatever
  later replies say. Savings begin exactly when a machine that has such an order is confirmed as stopped.
- When savings end, they are kept as a finished sleep, with that machine's project and cost. No other
  sleep is ever added, and none is changed or removed.
- A handover doesn't itself start, end or change any savings, or give or withdraw an order to stop. It
  may put a shutdown off, and so leave time for the warning to be withdrawn, as "Limits" describes.

## What's checked at run time
A change that breaks one of these is refused. They aren't proved.
- Only a machine's own agent, which is whoever has its key, reports for it or confirms its snapshots.
- Only its agent, its owner or an admin says that it has stopped.
- There are at most 2,000 machines.

## What's only tested
`stet test --scripts` checks these on chosen and generated cases. They aren't proved.
- An abandoned group whose agents do as this page says stops in the end. Generated groups of four have
  any links, work that keeps changing, and reports, saves and stops that overlap.
- A sweep runs every minute. Generated stories of small fleets have each answer, warning and list of
  starts judged by a plain model.
- Starting what's listed wakes a machine with all of its needs, for every way in which four machines can
  need each other.
- A request to wake stands for `IDLE_AFTER`, `kept_awake_by` shows the right machines, and `needs` and
  `needed_by` are sorted.
- A new owner's account is found by their address.
- The routes hand the proved code the right caller, report, settings and time, and send what it answers.
  That includes reading a report's strings, and their capitals.
- The emails are saved, worded and sent as they should be. Nothing is proved of the one about a silent
  machine.
- The oldest connections are the ones forgotten when there's no room.
- Just the sleeps in a range of days are found for it, and the total of all projects adds up.
- The other routes, and refusals, don't give away where a snapshot is.
- Signing in, agents' keys and the other permissions work as this page says.
- What was acknowledged survives a crash, a power cut or a full disk.

NOTES.md lists the rules that must always hold, and the finer points that this page leaves out.
