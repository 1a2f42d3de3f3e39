# Notes

## Rules that must always hold
1. A setting is accepted only if min ≤ low ≤ high ≤ memory size.
2. The simulated resident set never exceeds the memory size.
3. Refaults never exceed faults, and faults never exceed accesses.
4. After a stall, the sweep is never left asleep with fewer than `high` pages free.
5. Every result that I'm served has the counts that a fresh replay would give now. So once my
   amendment commits, nobody is served a result from an earlier version of that trace.
6. A kept result, and so any that I was given, stays until its trace is amended or deleted, even
   through a crash or a refused call. The one exception is the upgrade that README.md describes.
7. An amendment never replaces a version other than the one that it names.
8. Every setting that a search returns is within my budget on every trace, and no qualifying
   candidate that it leaves out ranks ahead of one that it returns.
9. A search's reply shows one moment: the versions that it names were current together, and its
   counts are those of fresh replays of those versions.
10. If a search is answered, its reply is the same whichever `keep` I chose.
11. However many candidates it has, a search with `"keep":"best"` adds at most `top` results to each
    trace.
12. Nobody outside my team can see or change our traces and results, though the upgrade forgets some.
13. A team's traces go only when one of us deletes them, or with the last of our accounts.
14. Whatever other teams send, my replays get their turn. Short of filling the server's memory or
    disk, or using up its two hours, they can't make my grid or search fail once it has begun.
15. Neither my team's open grids and searches, nor any one teammate's calls, can crowd mine out. I
    can still read, amend and delete our traces, and remove any member.

## Other rules

### Teams
- An engineer is in one team at most. Traces belong to the team, and all of its members have the same
  rights, so any of them may remove another, or use up the team's room.
- Anyone who has a team's id may ask to join it, even after being removed.
- A team's last member can't leave while it has traces. If they delete their account, the traces and
  results go with it. A deleted account stops counting as a member at once.

### Traces
- A trace's name is unique in its team, isn't blank, and has at most 200 bytes. Uploading the same
  name and bytes again returns the existing trace with 200, and other bytes get 409.
- An amendment gets 400 unless `replaces` is a whole number from 1 up that fits in 63 bits. Whichever
  version it names, a bad file then gets 400, and another team's trace 404. That goes for a bad file
  that an earlier release accepted too, even if it's the trace's current one.
- The white space that may follow a carriage return in a line is spaces, tabs, form feeds and more
  carriage returns.
- Uploads, amendments, grids and searches ignore an `idempotency-key`. The last three are always safe
  to repeat. An upload that's repeated after its trace was deleted makes a new one.
- A reply shows the trace as it was at one moment. One that was put together before an amendment
  committed may still be on its way to the client, and its `version` says which it shows.
- What's amended or deleted stops being served at once, but may stay in the store's files for a day.

### Grids and searches
Here a *call* is a grid or a search.
- A call's numbers go up to 2^56, and that includes a range's `to` and `step`. A setting with a memory
  size of 0 isn't valid.
- A call is open from when its settings have been read and accepted until its last result is saved.
  So 400, 404 and 409 come before 429 `too_many_grids`, and that before 503 `busy`. One that's still
  being sent or answered counts only toward its account's 200. But one that the server is too busy to
  look at for 30 seconds gets 503 `busy`, whatever else it would have got.
- A call stops with 409 `amended` if one of its traces is amended, 404 if one is deleted, and either
  if both happen at once. It also stops if its caller leaves the team. Its place is free a moment
  later, so a call that's sent right after that reply may still get 429.
- If the session that sent a call ends, as by logging out, the call stops when its next replay is
  done, or within about a second if it's waiting in line.
- A call's session outlasts 10,000 later logins, unless 10,000 or more of the account's earlier
  sessions are used meanwhile too.
- A team's open calls share its part of the workers' time evenly, whoever sent them. Work is measured
  by the time that replays take, and not by their accesses.
- A call gets two hours, and then a 5xx. What it had saved by then is kept.
- A call doesn't reserve room for its results. One that would go over a limit gets 409
  `too_many_results` before any of it is replayed, or 409 `conflict` as it saves if another call has
  taken the room meanwhile. So two that don't fit together can both be refused. Amending or deleting
  a trace makes room.

### Searches alone
- A range needs all three of its fields. A list's repeats count toward its 1,000 values.
- A `null` anywhere in a search is malformed, so it never stands for "no limit".
- Whether a search has to wait in line, and the room that it needs, are settled on arrival.
- A search replays its traces in the order asked, so one that keeps all and is stopped has got
  furthest with the first.
- A search with `"keep":"best"` saves its best on as many traces at once as come to 1,000 results. So
  a larger one that's stopped while it saves may leave them on just its first traces.
