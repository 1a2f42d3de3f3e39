# Notes

## Open questions about the spec
- **What do the watermarks count?** They count free pages, as the kernel's do. So "below low" means
  that fewer than `low` pages are free.
- **How recent is "recently evicted"?** A fault is a refault if its page was among the last `memory`
  pages to be evicted.
- **Is a memory size of 0 a setting?** It's refused, since no page could ever be accessed.
- **What is a team?** The spec names teams but doesn't say how they form. An engineer is in one team
  at most, traces belong to the team, and all of its members have the same rights.

## Rules that must always hold
1. A setting is accepted only if min ≤ low ≤ high ≤ memory size.
2. The simulated resident set never exceeds the memory size.
3. Refaults never exceed faults, and faults never exceed accesses.
4. Once my amendment commits, nobody is served a result from an earlier version of that trace.
5. A result that I was given is kept until its trace is amended or deleted, even through a crash.
6. Nobody outside my team can see or change our traces and results.
7. Another team's backlog doesn't keep my replays from getting their turn.
