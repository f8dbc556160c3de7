# Idle Analysis Machine Sweeper

An HTTP service that tells data scientists' rented machines when to sleep. Each machine's agent
reports once a minute. The service traces outward from real activity and pins to find what's needed,
warns the owners of everything else, and stops abandoned groups in order, with their work saved.

## Running it
Build it with `stet build`, which writes tmp/main (`stet release` makes one to ship).

    ADMIN_EMAIL=admin@example.com ADMIN_PASSWORD='a long password' \
      SMTP=log MAIL_FROM=sweeper@example.com tmp/main

Then, in another shell, log in, register a machine, and report as its agent:

    field() { python3 -c "import json, sys; print(json.load(sys.stdin)['$1'])"; }
    call() { curl -s "127.0.0.1:8080$2" -H "Authorization: Bearer $1" -H 'Content-Type: application/json' ${3:+-d "$3"}; }

    TOKEN=$(curl -s 127.0.0.1:8080/login -d 'name=admin@example.com&password=a+long+password' | field token)
    KEY=$(call $TOKEN /machines '{"name": "nb-1", "project": "churn", "hourly_cost": 0.52}' | field agent_key)
    call $KEY /agent/report '{"human_activity": true, "calculating": false, "unsaved_work": null,
                              "connections": ["db-1"], "working_for": []}'
    call $TOKEN /machines/nb-1

| Setting | |
|-|-|
| `ADMIN_EMAIL`, `ADMIN_PASSWORD` | The first admin |
| `SMTP`, `MAIL_FROM` | Required. The mail relay's HOST:PORT, or `log` to print mail, and the sender |
| `SMTP_LOGIN` | user:password@HOST, if the relay needs it |
| `IDLE_AFTER` | How long activity or a connection counts after it ends. 30m by default |
| `WARNING_TIME` | The time from a warning to the shutdown. 30m by default |
| `HOST`, `PORT`, `HOSTS`, `DATA` | Where it listens (127.0.0.1:8080), its host names, and its data folder (data) |

## For agents
An agent sends its machine's key as a bearer token, and makes one call at a time.

`POST /agent/report`, every minute, says what happened since the last one. Every field is required.

| Field | |
|-|-|
| `human_activity` | Whether a person used the machine |
| `calculating` | Whether it ran work of its own, such as a cell, a scheduled job or a detached job |
| `unsaved_work` | null, or a revision: a label, such as a hash, that changes whenever that work does |
| `connections` | The names of the machines that it called on |
| `working_for` | The names of the machines whose requests it served. That isn't work of its own |

The reply has an `instruction`, and a `stop_after` time if the machine has been warned.
- `stay_awake`: carry on.
- `save_snapshot`: save the work, send `POST /agent/snapshot {revision, location}`, and report again.
  That gets 409 unless it's the revision that was last reported, so hold writes off meanwhile.
- `stop`: end the machine's work, send `POST /agent/stopped`, and power off. Its helpers wait for that.

## For people
Everyone sees every machine. A manager also sees savings, and an admin may do anything.

| Route | Who | |
|-|-|-|
| `POST /login {name, password}`, `POST /logout` | anyone | The name is an email address |
| `PUT /me/password {old_password, new_password}` | signed in | |
| `POST /machines {name, project, hourly_cost}` | signed in | Returns its `agent_key`, just this once |
| `GET /machines` | signed in | Each one's `status`: `awake`, `warned`, `stopping` or `asleep` |
| `GET /machines/:name` | signed in | Adds its connections, and what it's `kept_awake_by` |
| `GET /warnings` | signed in | Your machines that are warned, stopping or silent |
| `PUT /machines/:name/pin {hours}`, `DELETE /machines/:name/pin` | owner | For up to 720 hours |
| `POST /machines/:name/stopped` | owner | For a machine that went down without saying so |
| `POST /machines/:name/key` | owner | Replaces its agent's key |
| `DELETE /machines/:name` | owner | |
| `GET /savings?from=2027-03-01&to=2027-03-31` | manager | Avoided costs by project. Either day may be left out |
| `POST /people {name, password, role}`, `GET /people`, `DELETE /people/:id` | admin | The roles are `scientist`, `manager` and `admin` |

It takes 2,000 machines, and 256 names in each of a report's lists. With all of those in use it
needed 360 MB. A report from a machine that's due to stop then took a third of a second, during which
other writes wait, so a fleet that dense would overload it if hundreds came due at once.

## What's proved
These are about the reports and pins that the service has stored. It has to trust its agents.
- A machine isn't told to stop while it's active or pinned, or while such a machine depends on it,
  however indirectly.
- Tracing never finds a group needed if none of it is in use and nothing outside depends on it.
- A report of unsaved work is answered with `stop` only if a snapshot of that revision is on record.
  Recording one needs the revision that was last reported.
- A machine is told to stop only once its warning has run out. No route brings a standing warning's
  deadline forward.
- The decision to stop is made only when every running machine that depends on this one is in a cycle
  with it, and all of them are due and saved.
- No route changes a machine's pin, or removes it, except for its owner or an admin.
- Savings begin only when a machine that was told to stop is confirmed as stopped, and a finished
  sleep is never changed. Two periods in a row count the same time as one that covers both.

## What's only tested
- That the sweep warns just the machines that aren't needed, for the full time, and emails the owners.
- That every abandoned group does stop in the end, and that snapshots are asked for in order.
- When activity and connections expire, and when a machine counts as silent.
- Pricing the sleeps, and adding them up by project.
- Signing in, the other permissions, reading requests and writing replies.
- That what was acknowledged survives a crash, a power cut or a full disk.

The limit on machines is checked at every change.
