# Reviews

## 2027-01-07, after `keep` was added to searches

**No bug found.** Tried on the built server:
- About 1,500 random searches of both kinds, between amendments and kills, against a model written
  from README.md. Each reply and each list of kept results matched. So did the rankings and counts
  of about 37,000 searches that raced 645 amendments and six kills, and none showed an old version.
- Three searches that share replays, with one stopped by an amendment, a deletion, a logout, a
  removal or a deleted account. Hanging up in four ways, and SIGTERM during a search.
- Malformed searches, numbers at 2^56, odd names and lines, and a stranger on each trace's routes.
- The limits of 100,000 results and 1 GiB, 1,000 candidates on a 63 MiB trace (334 s), page numbers
  with large strides, and a ninth team's grid behind eight teams with 100 searches each (1.2 s).

Not tried: a full disk, and the upgrade from an earlier release's data.

### For the owner to decide
These all agree with README.md and NOTES.md, but could hurt a user. The worst is first.

1. **`"best"` searches that are sent together can all run out of time, and keep nothing.** They share
   the workers evenly, so they end together: twelve that take 4 s each all answered at 46.5 s. At
   334 s each, about 22 would pass the two hours. In a scratch build with a limit of 20 s, all twelve
   got 503 and kept nothing, and again when resent. Sent one after another, each fits.
2. **A `"best"` search that fails can still use up room.** With 20 traces, `"top":1000` and 9,000
   results on the last trace, a grid took one place there while it ran. The search got 409
   `conflict`, and left 19,000 results on the others. Only amending or deleting them frees that room.
   A kill while such a search was saving left its best on 3 traces of 20, and resending it worked.
3. **One member's stalled requests lock their team out.** With 205 searches whose bodies never
   arrived, a teammate got 429 for 61 s, even for removing that member.
4. **Short replays wait behind another team's long ones.** A search of 1,000 candidates on a trace of
   7 accesses took 0.05 s alone, and 27 s while another team searched a 63 MiB trace.
5. **Sending the right bytes for a damaged file gets 200, and repairs nothing.** Its download still
   got 503. Its replays were right.
6. **A losing candidate keeps a result that it already had**, so `"best"` frees no room on a trace
   that's full. This is the open question in NOTES.md.
