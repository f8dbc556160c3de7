# Notes

## Rules that must always hold
1. My machine stays awake while it's active or pinned, or while such a machine depends on it,
   however indirectly. While it's needed, it's never told to hold its writes, and even if it's asleep,
   nothing that it's declared to need, however indirectly, is told to stop.
2. Machines that only keep each other busy don't stay awake at our expense. An abandoned group whose
   agents do as README.md says stops in the end, however their reports and saves are timed.
3. My machine isn't told to stop with unsaved work, until it has confirmed a snapshot of that work.
4. I'm warned before my machine is told to stop, and get all of the warning time.
5. A helper isn't told to stop before the machines that depend on it have stopped, unless it depends
   on them too and they're all ready to stop.
6. Only I or an admin can pin, unpin or remove my machine, ask to wake it, change its needs or hand it
   over, except that a removed machine leaves its needs. It goes only to someone who can still sign in.
   Only its own agent can report for it, and only that agent, I or an admin can say that it has stopped.
   Another machine's agent can never speak for mine.
7. A sleep counts as an avoided cost exactly when its machine was told to stop under the warning that
   it still had when its stop was confirmed, and it counts once.
8. Only I and admins can learn where my machine's last snapshot is.
9. In a report that's within the size limit, outside hosts never cost my machine a helper, however
   many they are and however they're spelled.
10. Tracing what's needed gives an answer for every fleet.
11. A machine is listed to start now exactly when it's asleep, it's needed, and all that it needs
    outside its own cycle is up.
12. A handover starts a machine's warning over, without withdrawing it. It changes no savings itself,
    but the time that it adds may let the warning be withdrawn. Rule 7 alone says what a sleep counts for.

## Other rules that a user would notice
Activity and connections:
- Registering, waking and coming back from silence all count as activity. So after this service has
  been down for five minutes, every warning starts over. Declaring a need or handing over isn't activity.
- A machine that says that it works for itself counts as calculating. Work for a sleeping machine isn't
  real activity.
- A name is 1 to 63 of a-z, 0-9, "-", "_" and ".", and begins with a letter or a digit. Only a
  report may spell one with capitals.
- If either of a machine's remembered lists passes 256, names that aren't registered are forgotten first,
  and then the oldest. Declared needs use none of those places.
- A declared need never lapses, and outlasts sleep and restarts. Registering a removed machine's name
  again doesn't put it back on any list.

Warning and stopping:
- A machine's own activity or pin withdraws its warning at once, without waiting for a sweep.
- A warning runs at the same time for a whole group, so a helper may stop well after its deadline.
- Whether to stop is decided afresh at each report, so a machine is `stopping` only while its last reply
  was `stop`. After any other, it's `warned` again if its warning stands. A pin or silence then withdraws
  that warning like any other, even while the machine is winding down.
- A machine that's `stopping` can't be pinned (409). A sleeping one can, for when it wakes. A new pin
  replaces the old one, even if it's shorter.
- A snapshot stops counting when the revision changes, or the machine is active, silent or asleep.
- A helper doesn't wait for a sleeping machine that isn't needed, or for one that needs it only through
  such a machine. Say that `a` needs `b` and `db`, and `b` needs `a`. Once `a` has confirmed its stop, `db`
  may be told to stop ahead of `b`. If `b` lists `db` too, `db` is always last.
- A silent machine's owner is emailed two minutes after that's noticed, once for each silence, and only
  if it's still silent.

Waking:
- Asking again renews a request to wake. Saying again that the machine has stopped doesn't end it.
- For what to start, a silent machine is up unless it's `stopping`.

People:
- A machine's new owner needn't accept it. If it was told to stop before the handover, it isn't told
  again until their warning has run out.
- A new owner is told of a machine's silence, even if the old one was. Emails that haven't gone to the
  old owner yet leave the machine out.
- An admin may remove anyone else, including another admin. That disables their account, and their
  machines are still swept.

Costs:
- Costs are in one currency, with up to four places and at most 10,000 an hour. Savings are by UTC
  day, include both days, and are rounded down to the cent for each project.
