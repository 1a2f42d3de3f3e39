# Reviews

## 2027-01-07, after `keep` was added to searches

**No bug found.** Tried on the built server:
- About 1,500 random searches of both kinds, between amendments and kills, against a model written
  from README.md. Each reply and each list of kept results matched. So did the rankings and counts
  of about 37,000 searches that raced 645 amendments and six kills, and none showed an old version.
- Three searches that share replays, with one stopped by an amendment, a deletion, a logout, a
  removal or a deleted account. Hanging up in four ways, and SIGTERM during a search.
- Malformed searches, numbers at 2^56, odd names and lines, and a stranger on each trace's routes.
- The limits of 100,000 results and 1 GiB, 1,000 candidates on a 63 MiB trace (334 s), page numbers
  with large strides, and a ninth team's grid behind eight teams with 100 searches each (1.2 s).

Not tried: a full disk, and the upgrade from an earlier release's data.

### For the owner to decide
These all agree with README.md and NOTES.md, but could hurt a user. The worst is first.

1. **`"best"` searches that are sent together can all run out of time, and keep nothing.** They share
   the workers evenly, so they end together: twelve that take 4 s each all answered at 46.5 s. At
   334 s each, about 22 would pass the two hours. In a scratch build with a limit of 20 s, all twelve
   got 503 and kept nothing, and again when resent. Sent one after another, each fits.
2. **A `"best"` search that fails can still use up room.** With 20 traces, `"top":1000` and 9,000
   results on the last trace, a grid took one place there while it ran. The search got 409
   `conflict`, and left 19,000 results on the others. Only amending or deleting them frees that room.
   A kill while such a search was saving left its best on 3 traces of 20, and resending it worked.
3. **One member's stalled requests lock their team out.** With 205 searches whose bodies never
   arrived, a teammate got 429 for 61 s, even for removing that member.
4. **Short replays wait behind another team's long ones.** A search of 1,000 candidates on a trace of
   7 accesses took 0.05 s alone, and 27 s while another team searched a 63 MiB trace.
5. **Sending the right bytes for a damaged file gets 200, and repairs nothing.** Its download still
   got 503. Its replays were right.
6. **A losing candidate keeps a result that it already had**, so `"best"` frees no room on a trace
   that's full. This is the open question in NOTES.md.

## 2027-01-07, a second review, of what the first left out

**No bug found.** Tried on the built server, except for the full disk:
- The upgrade of 144,000 results that the release at 5c63adb had saved, with a kill at ten points in
  that start. Just the outdated ones went, and once replayed they matched a fresh upload's.
- A full disk in a scene, with a power failure. Writes got 507, reads went on, and nothing was lost.
  Also filling 128 MB of memory with results, after which amending, deleting and restarting worked.
- A trace's file cut short, altered, removed, swapped or linked elsewhere, and a damaged store. None
  gave wrong bytes or counts. A linked data folder, and a second server on the same one.
- Uploads that are cut short, downloads across an amendment, odd names, forged cursors, idempotency
  keys, and retries at the limits of 1,000 traces and 1 GiB.
- 500 rounds of five racing calls that admit, remove, leave, upload or delete an account, and a team
  with 1,000 members and requests.
- With 2 GB: seven shapes of 64 MiB trace, 100 large amendments during a grid, 100 of the largest
  searches at once with their results kept, and large uploads during replays on 1, 2 and 4 cores.

Not tried: a real full disk. The simulated one refused deletions and logins too, so I didn't see
whether the store's reserve lets a team delete traces to make room.

### For the owner to decide
These are in addition to the six above. The worst is first.

1. **Logging in can end your own search.** An account has 20 sessions, and a running search doesn't
   keep its own in use. I sent a `"best"` search, and polled its results with a new login each time,
   as a script might. After the 20th login it got 401, and kept nothing. NOTES.md says that a search
   stops with its session, but neither it nor README.md gives this limit.
2. **A trace whose stored accesses are damaged can't be amended or deleted.** I flipped one bit in
   DATA/store/*.table. The server started, but a new grid, an amendment and a deletion of that trace
   each got 500 `damaged`. So README.md's way out for a damaged file doesn't work here, and README.md
   doesn't say to keep backups.
3. **Other teams' backlogs can end a search that's under way.** 22 teams with 100 searches each ran
   without a failure. When a 23rd sent its 100, 66 of the earlier teams' got 500 or 503 within two
   seconds. These were `"best"` searches, which then have to start over. A new team's grid still got
   its turn.
4. **On one core with 2 GB, even a single large upload can get 503.** While four replays of a 64 MiB
   trace ran, 2 of 25 lone uploads of that size did, and so did 1 of 9 amendments of that trace.
   README.md warns only of several at once, and rule 13 in NOTES.md says that I can still amend. It
   didn't happen on two or four cores.
