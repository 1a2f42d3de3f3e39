# Reclaim What-If Service

This is an HTTP service for engineers who tune how a system reclaims memory, and who want to try their
settings before they ship them.

You upload a **trace**, which lists the pages of memory that a workload read and wrote. The service
replays it through a simulated reclaimer under a **setting**, which is a memory size and three
**watermarks** called min, low and high. A watermark is a number of free pages at which the reclaimer
starts or stops acting, and a setting needs min ≤ low ≤ high ≤ memory. A replay counts four things:

- A **fault** is an access to a page that isn't in memory.
- A **refault** is a fault on a page that was evicted recently, and so would have been worth keeping.
- A **sweep** evicts pages in the background. It wakes when fewer than `low` pages are free, and goes
  on until `high` are.
- A **stall** is a fault that would leave fewer than `min` pages free, so that the task has to stop
  and evict pages itself.

You can ask for a **grid**, which is a list of settings to try on one trace, or for a **search**, which
finds the settings that do best across several traces. The service keeps the results for your team.
If a capture proves faulty, you **amend** the trace with a new file, and its results are forgotten.

## Trying it

You need `stet`, `curl` and `jq`. Build the server and start it. It prints "ready" once it's listening.

    stet build
    tmp/main

### Running a grid
In a second terminal, sign up, create a team, upload a trace of seven reads, and try one setting:

    url=127.0.0.1:8080
    token=$(curl -s $url/join --json '{"name":"ann","password":"a long password"}' | jq -r .token)
    api() { curl -s -H "Authorization: Bearer $token" "$@"; }
    api -X POST $url/teams

    printf 'r %s\n' 1 2 3 4 5 6 1 > boot.trace
    id=$(api "$url/traces?name=boot" --data-binary @boot.trace | jq -r .id)
    api $url/traces/$id/replays --json '{"settings":[{"memory":5,"min":1,"low":2,"high":4}]}'

That last call answers:

    {"name":"boot","version":1,"replayed":1,"results":[{
      "setting":{"memory":5,"min":1,"low":2,"high":4},
      "counts":{"accesses":7,"faults":7,"refaults":1,"stalls":1,"sweeps":1,"peak_resident":4}}]}

### Amending a trace
If you ask again, `replayed` is 0, since the result was kept. This adds a write to the trace, and then
lists its results, of which there are now none:

    echo 'w 0x1f' >> boot.trace
    api -X PUT "$url/traces/$id/file?replaces=1" --data-binary @boot.trace
    api $url/traces/$id/results

`replaces` names the version that you mean to replace. If that isn't the current one, you get 409
`amended` with the current version in its message, and nothing changes. A file with exactly the
current bytes gets 200 and changes nothing, whichever version it names, so it's safe to retry.

### Searching across traces
Carrying on from above, this finds the setting with the fewest refaults, and then sweeps, among those
that stall at most 250,000 times per million accesses on each of two traces:

    printf 'r %s\n' 1 2 3 1 2 3 4 1 2 3 > build.trace
    id2=$(api "$url/traces?name=build" --data-binary @build.trace | jq -r .id)
    api $url/searches --json '{"traces":["'$id'","'$id2'"],
      "memory":[4,5], "min":[0,1], "low":[1,2], "high":{"from":1,"to":4,"step":2},
      "budget":{"stalls":250000}, "minimize":["refaults","sweeps"], "top":1}'

It waits for the replays, and answers:

    {"traces":[{"id":"…","name":"boot","version":2},{"id":"…","name":"build","version":1}],
      "candidates":12,"qualified":7,"replayed":24,"best":[{
      "setting":{"memory":5,"min":0,"low":1,"high":3},
      "totals":{"faults":12,"refaults":1,"stalls":2,"sweeps":1},
      "counts":[
        {"accesses":8,"faults":8,"refaults":1,"stalls":2,"sweeps":1,"peak_resident":5},
        {"accesses":10,"faults":4,"refaults":0,"stalls":0,"sweeps":0,"peak_resident":4}]}]}

## Routes

| Route | What it does |
|-|-|
| `POST /join`, `POST /login` | Take a `name` and a `password`, and return a `token` |
| `POST /logout`, `DELETE /me` | End the session, or delete the account |
| `POST /teams` | Creates a team with you in it |
| `POST /teams/:id/requests` | Asks to join a team |
| `GET /team` | Your team's id, its members, and those who have asked to join |
| `PUT`, `DELETE /team/members/:id` | Admits or removes one of them |
| `DELETE /me/team` | Leaves your team, or withdraws your request |
| `POST /traces?name=NAME` | Uploads the body as a trace |
| `GET /traces`, `GET /traces/:id` | Describes your team's traces |
| `GET /traces/:id/file` | Downloads a trace |
| `PUT /traces/:id/file?replaces=N` | Amends version N of a trace with a whole new file |
| `DELETE /traces/:id` | Deletes a trace and its results |
| `POST /traces/:id/replays` | Waits for the results of up to 1,000 `settings`, and returns them in order |
| `POST /searches` | Waits for its candidates' results on up to 20 traces, and returns the best |
| `GET /traces/:id/results` | The kept results, `limit` at a time. Pass a page's `next` as `from` |
| `GET /healthz` | Says whether the server is ready |

A refusal looks like `{"error":"bad_trace","message":"line 2 isn't …"}`. A long grid or search
carries on if you hang up, and its results are listed as they're ready. If the server restarts, send
it again, and only the missing settings are replayed. But a search with `"keep":"best"` lists
nothing until its replays are done, and starts them over.

## The trace format

Each line is `r PAGE` for a read or `w PAGE` for a write, and the letter may be a capital. A page is
a 64-bit number, in decimal, or in hex after `0x`. Blank lines are skipped, and `#` starts a comment.
A trace needs at least one access. Only a line feed ends a line. CRLF files work, but a line is bad
if anything other than white space comes after a carriage return in it, even in a comment.

Send the whole file in one request. An upload or an amendment with any `Content-Range` header gets
400 `partial_upload`, and changes nothing.

## The reclaimer

A setting's four numbers are in pages, and the watermarks are compared with how many are free. Memory
starts empty, and the resident pages stand in a queue.

- **Faults.** An access to a page that isn't resident is a fault, and puts the page at the back of
  the queue. It's also a **refault** if the page was among the last `memory` to be evicted.
- **A reclaim step** takes the page at the front. If it's been accessed since it was queued, it goes
  to the back. If not, but it's dirty from a write, it's written back, and goes to the back.
  Otherwise it's evicted.
- **Sweeps.** A fault that leaves fewer than `low` pages free wakes the sweep, if it's asleep. So
  does a fault that stalls, if fewer than `high` are free once it has its page. While awake, the
  sweep takes one step after every second access of the trace. It sleeps once `high` are free.
- **Stalls.** A fault that would leave fewer than `min` pages free, or finds none, stalls. The task
  takes steps itself, until taking a page would leave `min` free or nothing is left to evict.

## Searches

A search has these fields:

- **`traces`** lists 1 to 20 different ids.
- **`memory`, `min`, `low` and `high`** each give 1 to 1,000 values, as a list, or as a range that
  goes up from `from` by `step` and never passes `to`. The candidates are the combinations that are
  valid settings, each once. None gets 400 `no_candidates`, and over 1,000 `too_many_candidates`.
- **`budget`** is optional, and limits any of `faults`, `refaults`, `stalls` and `sweeps` to a whole
  number from 0 to 1,000,000. A candidate qualifies if count × 1,000,000 ≤ limit × accesses on every
  trace separately.
- **`minimize`** lists one or more of those four and `memory`, each once. Qualifying candidates rank
  by the first, lowest first, and then by the next. A count ranks by its total over the traces.
  Remaining ties go to the smaller memory, then min, low and high.
- **`top`** is how many to return, from 1 to 1,000. It's 10 if it's left out.
- **`keep`** is `"all"` or `"best"`, and says whose results stay. It's `"all"` if it's left out. The
  reply is the same either way.

The reply's `traces` and `counts` are in the order asked, and `replayed` is how many pairs of trace and
candidate had no result on arrival. Searches and grids share kept results.

With `"keep":"all"`, every candidate's results are kept, whether or not it qualifies. So the largest
search takes a fifth of a team's room for results.

With `"keep":"best"`, only the settings in `best` gain results, on each of the traces. The other
candidates gain none, and are replayed when next asked for, though a result that one already had
stays. So it needs room on each trace for just `top` results, or as many as are missing there if
that's fewer. It saves nothing until its replays are done. If it's stopped before then, as by an
amendment, a restart or its limit of two hours, it starts its replays over when you send it again. If
you only hang up, it goes on, and its best are kept.

A team's `"best"` searches that have more than 50 replays to do on arrival run one at a time, oldest
first. One that's waiting is open like any other: it holds a place, its two hours count from its
arrival, and it's stopped in the same ways. Smaller ones, grids, searches that keep all, and other
teams' calls don't wait for these to end.

Before anything is replayed, a search gets 400 if it's malformed, then 404 for an unknown id, 409
`too_many_results` if its results wouldn't fit, and 429 or 503 as a grid would. It ends with 409
`amended` if any of its traces is amended while it runs, or 404 if one is deleted.

## Limits

A trace may have 64 MiB and 10,000 results. A team may have 1,000 traces, 1 GiB of them, 100,000
results, and 1,000 members and requests to join. However many members it has, it has 100 places for
open grids and searches, counting any whose caller has hung up. A further one gets 429
`too_many_grids` and nothing is replayed for it, unless all of its settings have results, when it's
answered as usual.

Each account may have 200 calls open at once, counting its grids and searches, and requests that are
still being sent. Past that it gets 429, and its teammates aren't affected.

An account may have 20,000 sessions. A login past that ends the one that was least recently used. A
grid or search uses its session only as it's sent, and stops with 401 if that session ends.

Four replays run at once. A team that's alone gets all four workers, and busy teams share their time
evenly. A grid or search that's less work in all than one of another team's replays waits for only a
few of those, however many settings it has.

All teams also share the server's own places, whose number [depends on its size](#memory). Once those
are taken, each team may still have one grid or search open, and any more get 503 `busy` before
anything is replayed for them. Nothing that another team sends ends one that has begun, short of
filling the server's memory or disk, or using up its two hours.

## Operating the server

The server listens on `HOST` (127.0.0.1) and `PORT` (8080), and keeps everything in the folder `DATA`
(./data). `GET /healthz` says whether it's ready.

Run it on a network whose users you trust. Anyone who can reach it may sign up and ask to join a team.
Its limits on what's stored are for each team, with none on the total, so watch the disk.

### Memory
Give the server 2 GB. A trace of the largest size takes up to about 4 seconds for each setting, and up
to about 400 MB. Even with 2 GB, several of the largest uploads at once may get 500 or 503 while such
replays run, and on a single core so may just one. With less memory, a large amendment may have to
wait behind stalled uploads.

The server has about 1,500 places for open grids and searches for each GB of its memory, or a seventh
of its limit on open files if that's fewer. The largest search with `"keep":"best"` takes about 4 MB
while it runs.

### Backups and damage
Keep backups, because the server can't repair its store. In a trial with one bit flipped in
DATA/store, a trace got 500 `damaged` for new grids, amendments and deletion. To make a backup, stop
the server and copy the whole of `DATA`. To restore one, start the server on that copy.

If only a trace's uploaded file is damaged, its download gets 503. Sending the same bytes gets 200 and
doesn't repair it. Add a comment to your own copy, amend the trace with that, and run the grids again.

### Upgrading
The first start on an earlier release's data forgets any results for settings with min = low < high
that were kept before a stall woke the sweep, since their counts may have changed. They then take up
no room, and are replayed when next asked for. The server listens only once that's saved, so if the
disk is full it exits, and carries on at its next start. Going back to the earlier release then takes
a backup.

## What's proved, and what isn't

A test runs the program on some examples, so it can miss a mistake that none of them shows. A proof is
a piece of reasoning about the code, which a tool called the prover checks, and it covers every input.
But a proof shows only the statement that was written down, and these proofs trust Stet's library to
store data, read JSON and sign people in. In short:

- It's proved that a replay's counts are those of the reclaimer, that the resident pages never exceed
  the memory size, and that refaults never exceed faults, nor faults accesses.
- It's proved that a search returns the best of its candidates that are within the budget, going by
  the counts that it has for them.
- It's proved that an amendment leaves no result of the old version in the store. That you're never
  served one is proved in separate steps, and only tested from end to end.
- It's proved that only a team's members can change its traces and results, apart from the upgrade.
  That other teams learn nothing about them is partly proved, and partly only tested.
- Fair turns, the limits on open calls, and surviving a crash are only tested.

The rest of this page gives the details. The prover can't read English, so it has its own description
of the reclaimer, the trace format, and a search's budget and ranking. That those match the words
above is only tested. To check it all yourself, run `stet prove --thorough`, and then
`stet test --thorough --scripts`.

### The reclaimer
This is proved for every trace and setting:
- A replay takes in every access, in order, and gives exactly the six counts of the reclaimer that's
  described above. The prover's description of it is src/meaning.stet.

These are proved too, and would hold even if that file had a mistake:
- The resident set never exceeds the memory size, and `peak_resident` doesn't either. At least `min`
  pages stay free, except that one page may always be resident.
- Refaults never exceed faults, and faults never exceed accesses. Nor do stalls or sweeps exceed
  faults. A fault is counted exactly when the page isn't resident, a refault exactly when it's also
  among the last `memory` evicted, and a stall exactly when it would leave fewer than `min` free.
- The sweep wakes exactly as described, `sweeps` counts each waking once, and it sleeps exactly when
  `high` pages are free. If min = low, nothing but a stall wakes it.
- The sweep is never left asleep with fewer than `low` pages free, or after a stall, fewer than
  `high`. No page is evicted unless the task stalls or the sweep is awake.
- The queue has each resident page once. Short of running out of memory, no access can crash a
  replay or keep it from ending.

### Results
A served result has the counts of a fresh replay of the current file, and never comes from before an
amendment. As a whole that's only tested, through crashes and races with an amendment. Each of these
four steps toward it is proved:
1. A file's lines are read exactly as the format above says, or it's refused at its first bad one.
   After every change, a trace's stored accesses are those of the file whose SHA-256 it has.
2. Given stored data of which that's true, a worker gets the right counts for that file.
3. Saving those counts, or saving or deleting a trace, leaves each stored result with the right
   counts for its trace's current file. No other code can add a result or edit a trace.
4. A grid's reply and a page of results name the version that's current as they're put together,
   and have only that trace's stored results. A grid's are the ones asked for, in order. A search's
   reply does the same for each of its traces, from a single state of the store.

The prover doesn't join the steps, since it can't carry a fact about the store from one request to
another. Nor is it proved that step 4 reads the latest stored data, and not an earlier copy. The
steps take a SHA-256 to identify a file. They start from an empty store, so they don't vouch for what
an earlier release saved, such as a file that would now be refused. It's tested that such a trace
still works.

These are also proved:
- After every change, each stored result has its trace's current version number, and any change to
  a trace raises that number. A trace's accesses change only along with the trace.
- An amendment never replaces a version other than the one that it names, and an upload never
  saves over a trace. Nothing else can save one, and neither saves from a request with a
  `Content-Range`. Which status each refusal gets, and that it changes nothing, is only tested.
- A stored result is never altered or removed until its trace is amended or deleted, apart from the
  upgrade, below.
- Looking for the settings that have no result on a trace finds exactly those. That a grid or a
  search then replays no others is only tested.

### Searches
These are proved of every search that's answered, whichever `keep` it has:
- Its candidates are exactly the valid settings that its lists and ranges give, each once.
- Every setting that it returns is a candidate, and within the budget on every trace that was asked
  for. No qualifying candidate that it leaves out ranks ahead of one that it returns.
- It returns `top` different settings in rank order, or all that qualify if there are fewer.
  `candidates`, `qualified` and the totals are right for the counts that it ranks.
- It ranks each candidate by its stored result, or if there's none, by a replay that it hasn't saved.
  That those counts are right rests on steps 1 to 3 above.

It's also proved that a search with `"keep":"best"`, answered or not, adds at most `top` results to
any trace.

Before it answers, every search checks that its unsaved replays were of the traces' current files,
and that each setting that it returns has a stored result on each trace.

These are only tested:
- The request is read correctly, and the right searches are refused in the right way, including for
  the room that they need.
- `replayed` is right, and the whole reply is the same for either `keep`.
- `"best"` saves no setting but those it returns, and none if it's stopped during its replays.
- Skipped combinations take no time, and a search ends promptly when one of its traces changes.

### Teams
These are proved:
- Only an admitted member of its team can change a trace or a result, or look inside one. This leaves
  out the replay workers, which read a trace for whoever was let in to queue the job, and the ids,
  names and settings that rows are looked up by. Those are only tested.
- Looking up a trace, and putting together a grid's reply, give the same answer or refusal whatever
  other teams have stored. So does fetching the stored counts that a search ranks. For the rest of a
  search, and for lists, pages, quotas and writes, that's only tested.
- Nobody joins an existing team without asking and being admitted.

### Other calls
These are only tested:
- Teams share the workers evenly, and short replays don't wait again and again.
- Large `"best"` searches run in line, and nothing else waits for them.
- A call outlasts other teams' backlogs, and 10,000 logins.
- A full server still gives each team a place.
- A team's open grids and searches are limited to 100, and give up their places. Neither they nor one
  member's stalled requests lock the team out.

### The upgrade
The first start on an earlier release's data forgets the results of outdated settings. That's the one
exception to results being kept, and to only their team changing them. These are proved:
- It removes no other setting's results, and none at all once it's recorded as done.
- At those other settings, a fault still wakes a sleeping sweep exactly when it leaves fewer than
  `low` pages free.

It's only tested that the outdated settings are just those with min = low < high, and that all of
their results are removed before any is served.

### The rest
The proofs about stored data trust the library's store, its files, its JSON and its sign-in.

These are checked as the server runs:
- Each setting has min ≤ low ≤ high ≤ memory as it's read, and one that doesn't gets the whole grid
  refused.
- Every change is within the quotas, and doesn't leave a team's traces without a member.
- A trace is saved only if its accesses came from bytes with its file's SHA-256, and a result only if
  the file that was replayed has the current one.

These are only tested:
- An upload or an amendment saves the file that was sent, and one with no accesses is refused.
- A grid, or a search that keeps all, saves every result that it's missing.
- A trace goes only when it's deleted, or with its team's last account.
- The pages of results leave none out, and results survive crashes and disk faults.
- Rosters don't leak between teams.
