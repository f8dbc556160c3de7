# Notes

## Rules that must always hold
1. My machine stays awake while it's active or pinned, or while such a machine depends on it,
   however indirectly.
2. Machines that only keep each other busy don't stay awake at our expense. An abandoned group whose
   agents do as README.md says stops in the end, however their reports and saves are timed.
3. My machine isn't told to stop with unsaved work, until it has confirmed a snapshot of that work.
4. I'm warned before my machine is told to stop, and get all of the warning time.
5. A helper isn't told to stop before the machines that depend on it have stopped, unless it depends
   on them too and they're all ready to stop.
6. Only I or an admin can pin, unpin or remove my machine, and only its own agent can report for it.
   Nobody else can say that it has stopped. Another machine's agent can never speak for mine.
7. A sleep counts as an avoided cost exactly when its machine was told to stop under the warning that
   it still had when its stop was confirmed, and it counts once.
8. Only I and admins can learn where my machine's last snapshot is.
9. In a report that's within the size limit, outside hosts never cost my machine a helper, however
   many they are and however they're spelled.
10. Tracing what's needed gives an answer for every fleet.
11. While my machine is needed, even asleep, nothing that it's declared to need, however indirectly,
    is told to stop.
12. A machine is listed to start now exactly when it's asleep, it's needed, and all that it needs
    outside its own cycle is up.
13. Only I or an admin can ask to wake my machine or change its needs, except that a removed machine
    leaves the list.
14. Only I or an admin can hand my machine over, and only to someone who can still sign in.
15. A handover starts a machine's warning over, without withdrawing it. It changes no savings itself,
    but the time that it adds may let the warning be withdrawn. Rule 7 alone says what a sleep counts for.
16. My machine is never told to hold its writes while it's needed.

## Other rules that a user would notice
- A calculation is real activity when it's the machine's own. Work at another machine's request is
  only as real as the machine that asked. Work for a name that isn't registered counts as real.
- A silent machine counts as active, so its helpers stay awake, and its owner is told.
- A machine stops before the helpers that it depends on. Machines that depend on each other have no
  such order, so none of them stops until all of them are ready.
- A helper doesn't wait for a machine that needs it only through one that's asleep and isn't needed.
  Say that `a` needs `b` and `db`, and `b` needs `a`. Once `a` has confirmed its stop, `db` may be told
  to stop ahead of `b`. If `b` lists `db` too, `db` is always last.
- Owners are warned by email, in a list that they can ask for, and in the reply to the agent. A
  shutdown doesn't wait for the email to be delivered.
- An avoided cost is the machine's hourly cost, from when its stop is confirmed, by anyone who may,
  until it next reports or is removed. An abandoned machine goes on counting, and so does one that has
  been asked to wake.
- This service powers nothing on. It lists what to start, and learns that a machine has woken from
  its next report.
- A machine is silent after five minutes without a report. Its owner is emailed two minutes after
  that's noticed, once for each silence, and only if it's still silent.
- Registering, waking and coming back from silence all count as activity. So after this service has
  been down for five minutes, every warning starts over.
- A sweep gives and withdraws warnings once a minute. A machine's own activity or pin withdraws its
  warning at once. Whether to stop is decided afresh at each report.
- A warning runs at the same time for a whole group, so a helper may stop well after its deadline.
- A machine that's `stopping` can't be pinned (409). A sleeping one can, for when it wakes.
- A new pin replaces the old one, even if it's shorter.
- Silence withdraws a `warned` machine's warning, even while it's winding down.
- A snapshot that's stored durably on another machine isn't that machine's unsaved work.
- A snapshot stops counting when the revision changes, or the machine is active, silent or asleep.
- A name is 1 to 63 of a-z, 0-9, "-", "_" and ".", and begins with a letter or a digit. Only a
  report may spell one with capitals. A connection to a name that isn't registered has no effect.
- A report that's refused for lack of memory changes nothing.
- A machine that says that it works for itself counts as calculating.
- Work for a sleeping machine isn't real activity.
- A connection lapses after `IDLE_AFTER`, even if its machine is pinned or calculating.
- If a machine's remembered connections pass 256, names that aren't registered are forgotten first,
  and then the oldest. The machines in its latest report are always kept. The same goes for the
  machines that it works for.
- A running machine depends on its declared needs just as on its connections. Declaring a need isn't
  activity, and uses none of the 256 places. A need never lapses, and outlasts sleep and restarts.
- Removing a machine takes it off every list of needs, and registering its name again doesn't put it
  back.
- A sleeping machine is needed while a request to wake it stands, or something needed depends on it.
  It then depends on its declared needs, and on nothing else. Otherwise it depends on nothing, and
  holds back no shutdown. A pin alone wakes nothing.
- A request to wake a machine stands for `IDLE_AFTER`, or until its next report or the request is
  withdrawn. Asking again renews it. A refused report doesn't end it, and nor does saying again that
  the machine has stopped.
- For what to start, a machine is up unless it's `asleep` or `stopping`, even if it's silent. Only
  declared needs set the order, including those of the running machines along the way.
- A machine's project and cost are fixed. To change one, remove it and register it again.
- A handover takes effect at once, and the new owner needn't accept. It isn't activity, and changes no
  machine's status. Naming the present owner changes nothing, not even a warning.
- A warned machine's new owner is emailed, and gets all of `WARNING_TIME` from the handover. That never
  brings the deadline forward.
- A machine is `stopping` only while its last reply was `stop`. After any other, it's `warned` again if
  its warning stands, and its stop still counts. Whatever withdraws a warning, such as a pin or five
  minutes of silence, then makes the earlier `stop` count for nothing.
- A machine that was told to stop before a handover isn't told again until the new owner's warning has
  run out.
- A silent machine's new owner is told of the silence, even if the old one was. Emails that haven't
  gone to the old owner yet leave the machine out.
- A machine that stops without being told to avoids no cost. A removed machine's past savings stay.
- Costs are in one currency, with up to four places and at most 10,000 an hour. Savings are by UTC
  day, include both days, and are rounded down to the cent for each project.
- Finished sleeps are kept for good, and aren't rolled up. Those that lie wholly outside the days
  asked for never get a request for savings refused.
- If the clock is set back onto the very millisecond at which a machine's earlier sleep ended, a
  request that ends another of its sleeps then may fail. The owner accepts that, and README.md's limit
  on very dense fleets.
- Removing a person disables their account. Their machines are still swept, but nobody is emailed.
  Their agents' keys go on working.
- An admin may remove anyone else, including another admin.
