# Notes

## Open questions about the spec
- Rule 18 excepts only memory, but what all teams store has no limit on its total. If their uploads
  fill the disk, a grid or search that has begun fails when it next saves. Should there be a limit?
- Rule 19 is taken to be about calls that crowd mine out. A teammate still has a member's rights, so
  they can remove me first, or fill our 1 GiB so that an amendment doesn't fit until I delete a trace.

## Rules that must always hold
1. A setting is accepted only if min ≤ low ≤ high ≤ memory size.
2. The simulated resident set never exceeds the memory size.
3. Refaults never exceed faults, and faults never exceed accesses.
4. Once my amendment commits, nobody is served a result from an earlier version of that trace.
5. A result that I was given is kept until its trace is amended or deleted, even through a crash.
   The one exception is the upgrade, below.
6. Nobody outside my team can see or change our traces and results, though the upgrade forgets some.
7. Another team's backlog doesn't keep my replays from getting their turn.
8. After a stall, the sweep is never left asleep with fewer than `high` pages free.
9. Every result that I'm served has the counts that a fresh replay would give now.
10. A team's traces go only when one of us deletes them, or with the last of our accounts.
11. An amendment never replaces a version other than the one that it names.
12. No kept result is lost to a refused call.
13. However many grids and searches my team has open, I can still read, amend and delete our traces,
    and remove a member.
14. Every setting that a search returns is within my budget on every trace, and no qualifying
    candidate that it leaves out ranks ahead of one that it returns.
15. A search's reply shows one moment: the versions that it names were current together, and its
    counts are those of fresh replays of those versions.
16. If a search is answered, its reply is the same whichever `keep` I chose.
17. However many candidates it has, a search with `"keep":"best"` adds at most `top` results to each
    trace.
18. Short of running out of memory, nothing that another team sends makes my grid or search fail once
    it has begun, except by using up its two hours.
19. A single teammate's calls never keep me from reading, amending and deleting our traces, or
    removing that teammate.

## Other rules
- The watermarks count free pages, so "below low" means that fewer than `low` pages are free.
- A fault is a refault if its page was among the last `memory` pages to be evicted.
- A memory size of 0 is refused.
- An engineer is in one team at most, which they create, or ask to join and are admitted to by a
  member. Traces belong to the team, and all of its members have the same rights.
- The upgrade: results with min = low < high that were kept before a stall woke the sweep are
  forgotten, once. They aren't listed, take up no room under the limits, and are replayed when next
  asked for. Every other result, and each trace with its version, stays.
- A reply shows the trace as it was at one moment. One that was put together before an amendment
  committed may still be on its way to the client, and its `version` says which it shows.
- A grid whose trace is amended while it runs gets 409 `amended`. It also stops if the trace is
  deleted or its caller leaves the team. Its place is free a moment later, so a grid that's sent right
  after that reply may still get 429. If the session that sent it ends, as by logging out, it stops
  when its next replay is done.
- A grid's session outlasts 10,000 later logins, unless 10,000 or more of the account's earlier
  sessions are used meanwhile too.
- A team's open grids share its part of the workers' time evenly, whoever sent them. Work is measured
  by the time that replays take, and not by their accesses.
- A grid gets two hours, and then a 5xx. What it had finished by then is kept.
- A grid is open from when its settings have been read and accepted until its last result is saved.
  So 400, 404 and 409 come before 429 `too_many_grids`, and that before 503 `busy`. A grid that's
  still being sent or answered counts only toward its caller's 200 calls. But one that the server is
  too busy to look at for 30 seconds gets 503 `busy`, whatever else it would have got.
- A grid doesn't reserve room for its results. One that would go over a limit gets 409
  `too_many_results` before any of it is replayed, or 409 `conflict` partway if another call takes the
  room meanwhile. So two that don't fit together can both be refused. Amending or deleting a trace
  makes room.
- The six rules above hold for a search too, which any one of its traces can stop. If one is
  amended and another deleted at the same moment, it may get either 409 or 404.
- But a search with `"keep":"best"` saves nothing until its replays are done, so one that's stopped
  before then, even by its two hours, keeps nothing. If its room was taken meanwhile, it gets its 409
  `conflict` only then. It saves its best on as many traces at once as come to 1,000 results, so a
  larger one that's stopped while it saves may leave them on just its first traces.
- A search that's waiting in line stops within about a second if its session ends. Whether it has to
  wait, its `replayed` and the room that it needs are all settled on arrival.
- A search replays its traces in the order asked, so one that keeps all and is stopped has got
  furthest with the first.
- A search's numbers go up to 2^56, as a grid's do, and that includes a range's `to` and `step`. A
  range needs all three of its fields. A list's repeats count toward its 1,000 values.
- A `null` anywhere in a search is malformed, so it never stands for "no limit".
- An amendment gets 400 unless `replaces` is a whole number from 1 up that fits in 63 bits. Whichever
  version it names, a bad file then gets 400, and another team's trace 404.
- After a carriage return, all the rest of the line has to be white space: spaces, tabs, form feeds
  or more carriage returns.
- A stored trace whose file would now be refused keeps its version, its accesses and its results.
  Sending those same bytes again gets 400 `bad_trace`, and changes nothing.
- The same bytes don't repair a file that's damaged on disk. They get 200, and change nothing.
- A trace's name is unique in its team, and has at most 200 bytes. Uploading the same name and bytes
  again returns the existing trace with 200, and other bytes get 409.
- Uploads, amendments, grids and searches ignore an `idempotency-key`. The last three are always safe
  to repeat. An upload that's repeated after its trace was deleted makes a new one.
- Sign-up and requests to join are open, with no limit on the total. Anyone who has a team's id may
  ask to join it, even after being removed.
- A team's last member can't leave while it has traces. If they delete their account, the traces and
  results go with it. A deleted account stops counting as a member at once.
- What's amended or deleted stops being served at once, but may stay in the store's files for a day.
