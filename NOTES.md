# Notes

## Open questions about the spec
None.

## Rules that must always hold
1. A setting is accepted only if min ≤ low ≤ high ≤ memory size.
2. The simulated resident set never exceeds the memory size.
3. Refaults never exceed faults, and faults never exceed accesses.
4. Once my amendment commits, nobody is served a result from an earlier version of that trace.
5. A result that I was given is kept until its trace is amended or deleted, even through a crash.
   The one exception is the upgrade, below.
6. Nobody outside my team can see or change our traces and results, though the upgrade forgets some.
7. Another team's backlog doesn't keep my replays from getting their turn.
8. After a stall, the sweep is never left asleep with fewer than `high` pages free.
9. Every result that I'm served has the counts that a fresh replay would give now.
10. A team's traces go only when one of us deletes them, or with the last of our accounts.

## Other rules
- The watermarks count free pages, so "below low" means that fewer than `low` pages are free.
- A fault is a refault if its page was among the last `memory` pages to be evicted.
- A memory size of 0 is refused.
- An engineer is in one team at most, which they create, or ask to join and are admitted to by a
  member. Traces belong to the team, and all of its members have the same rights.
- The upgrade: results with min = low < high that were kept before a stall woke the sweep are
  forgotten, once. They aren't listed, take up no room under the limits, and are replayed when next
  asked for. Every other result, and each trace with its version, stays.
- A reply shows the trace as it was at one moment. One that was put together before an amendment
  committed may still be on its way to the client, and its `version` says which it shows.
- A grid whose trace is amended while it runs gets 409 `amended`. It also stops if the trace is
  deleted, or its caller leaves the team.
- A grid gets two hours. What it had finished by then is kept.
- A grid that would go over a limit on results gets 409 before any of it is replayed. Amending or
  deleting a trace makes room.
- An amendment with exactly the current bytes changes nothing, so the version and the results stay.
- A trace's name is unique in its team, and has at most 200 bytes. Uploading the same name and bytes
  again returns the existing trace with 200, and other bytes get 409.
- Uploads, amendments and grids ignore an `idempotency-key`, since they're safe to repeat without one.
- Anyone who has a team's id may ask to join it, even after being removed.
- A team's last member can't leave while it has traces. If they delete their account, the traces and
  results go with it.
- What's amended or deleted stops being served at once, but may stay in the store's files for a day.
