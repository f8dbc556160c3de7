# Notes

## Open questions
SPEC.md is a brief, so these were decided here. Each has the answer that the program gives today.

- **When is a calculation real activity?** When it's the machine's own. An agent reports work that
  it does at another machine's request as `working_for`, and that's only as real as the machine that
  asked. Work for a name that isn't registered counts as real, since nobody can see that end.
- **What if an agent goes silent?** Its machine counts as active, so its helpers stay awake, and its
  owner is told. That costs money until the agent is back or the owner deals with it.
- **What does "in order" mean?** A machine stops before the helpers that it depends on. Machines
  that depend on each other have no such order, so none of them stops until all of them are ready.
- **How are owners warned?** By email, in a list that they can ask for, and in the reply to the
  agent. A shutdown doesn't wait for the email to be delivered.
- **What is an avoided cost?** The machine's hourly cost, from when it's confirmed to have stopped
  on this service's word until it next reports or is removed. An abandoned machine goes on counting.
- **Who wakes a machine?** Not this service. It learns of that from the machine's next report.

## Rules that must always hold
1. My machine stays awake while it's active or pinned, or while such a machine depends on it,
   however indirectly.
2. Machines that only keep each other busy don't stay awake at our expense.
3. My machine isn't told to stop with unsaved work, until it has confirmed a snapshot of that work.
4. I'm warned before my machine is told to stop, and get all of the warning time.
5. A helper isn't told to stop before the machines that depend on it have stopped, unless it depends
   on them too and they're all ready to stop.
6. Only I or an admin can pin, unpin or remove my machine, and only its own agent can report for it.
7. Avoided costs count only time that a machine slept because it was told to, and count it once.
