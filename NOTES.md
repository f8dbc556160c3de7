# Notes

## Open questions
SPEC.md is a brief, so these were decided here. Each has the answer that the program gives today.

- **When is a calculation real activity?** When it's the machine's own. An agent reports work that
  it does at another machine's request as `working_for`, and that's only as real as the machine that
  asked. Work for a name that isn't registered counts as real, since nobody can see that end.
- **What if an agent goes silent?** Its machine counts as active, so its helpers stay awake, and its
  owner is told. That costs money until the agent is back or the owner deals with it.
- **What does "in order" mean?** A machine stops before the helpers that it depends on. Machines
  that depend on each other have no such order, so none of them stops until all of them are ready.
- **How are owners warned?** By email, in a list that they can ask for, and in the reply to the
  agent. A shutdown doesn't wait for the email to be delivered.
- **What is an avoided cost?** The machine's hourly cost, from when it's confirmed to have stopped
  on this service's word until it next reports or is removed. An abandoned machine goes on counting.
- **Who wakes a machine?** Not this service. It learns of that from the machine's next report.

## Rules that must always hold
1. My machine stays awake while it's active or pinned, or while such a machine depends on it,
   however indirectly.
2. Machines that only keep each other busy don't stay awake at our expense.
3. My machine isn't told to stop with unsaved work, until it has confirmed a snapshot of that work.
4. I'm warned before my machine is told to stop, and get all of the warning time.
5. A helper isn't told to stop before the machines that depend on it have stopped, unless it depends
   on them too and they're all ready to stop.
6. Only I or an admin can pin, unpin or remove my machine, and only its own agent can report for it.
   Nobody else can say that it has stopped. Another machine's agent can never speak for mine.
7. Avoided costs count only time that a machine slept because it was told to, and count it once.
8. Only I and admins can learn where my machine's last snapshot is.
9. In a report that's within the size limit, outside hosts never cost my machine a helper, however
   many they are and however they're spelled.
10. Tracing what's needed gives an answer for every fleet.

## Other rules that a user would notice
- A machine is silent after five minutes without a report. Its owner is emailed two minutes after
  that's noticed, once for each silence, and only if it's still silent.
- Registering, waking and coming back from silence all count as activity. So after this service has
  been down for five minutes, every warning starts over.
- A sweep gives and withdraws warnings once a minute. A machine's own activity or pin withdraws its
  warning at once. Whether to stop is decided afresh at each report.
- A warning runs at the same time for a whole group, so a helper may stop well after its deadline.
- A machine that has been told to stop can't be pinned (409). A sleeping one can, for when it wakes.
- A new pin replaces the old one, even if it's shorter.
- A snapshot stops counting when the revision changes, or the machine is active, silent or asleep.
- A name is 1 to 63 of a-z, 0-9, "-", "_" and ".", and begins with a letter or a digit. Only a
  report may spell one with capitals. A connection to a name that isn't registered has no effect.
- A report that's refused for lack of memory changes nothing.
- A machine that says that it works for itself counts as calculating.
- Work for a sleeping machine isn't real activity.
- A connection lapses after `IDLE_AFTER`, even if its machine is pinned or calculating.
- If a machine's remembered connections pass 256, names that aren't registered are forgotten first,
  and then the oldest. The machines in its latest report are always kept. The same goes for the
  machines that it works for.
- A sleeping machine depends on nothing. It's shown as `needed` if something needed calls on it.
- A machine's owner, project and cost are fixed. To change one, remove it and register it again.
- A machine that stops without being told to avoids no cost. A removed machine's past savings stay.
- Costs are in one currency, with up to four places and at most 10,000 an hour. Savings are by UTC
  day, include both days, and are rounded down to the cent for each project.
- Finished sleeps are kept for good, and aren't rolled up. Those that lie wholly outside the days
  asked for never get a request for savings refused.
- If the clock is set back onto the very millisecond at which a machine's earlier sleep ended, a
  request that ends another of its sleeps then may fail. The owner accepts that, and README.md's limit
  on very dense fleets.
- Removing a person disables their account. Their machines are still swept, but nobody is emailed.
  Their agents' keys go on working.
- An admin may remove anyone else, including another admin.
