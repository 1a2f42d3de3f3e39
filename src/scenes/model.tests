// Scenes that compare the server with a plain model. The model keeps no results. It holds each
// trace's current contents, and replays them every time.
import json
import server/scenarios { power_loss, start }
import ../main { with_server }
import ../ranking { Measure }
import ../reclaimer { Access, Reclaimer, Setting }
import ./helpers { amend, best_in, founder, listed_on, search, try_settings, upload, written }

type Page = Int where 0 <= it <= 9
type Lines = List<(Page, Bool)> where 1 <= it.size <= 40

fn trace_text(lines: [(Page, Bool)]) -> Text {
  lines.map(((page, is_write)) => if is_write { "w {page}" } else { "r {page}" }).join("\n")
}

fn fresh_counts(lines: [(Page, Bool)], setting: Setting) -> Text {
  var model = Reclaimer(setting)
  for (page, is_write) in lines { model.replay(Access { page: u64(page), is_write }) }
  json.encode(model.counts)
}

// ## Grids and amendments

// An amendment names a version that's this far from the current one. With no lines of its own, it
// sends the current ones.
type Offset = Int where -1 <= it <= 1
type Action = amend(Lines?, Offset) | ask(Bool) | crash
type Actions = List<Action> where it.size <= 10

// These differ from one another in a single field, so a result that's filed wrongly shows.
fn near_settings() -> List<Setting> {
  base = Setting { memory: 5, min: 0, low: 2, high: 3 }
  [
    base,
    Setting { ..base, memory: 4 },
    Setting { ..base, min: 2 },
    Setting { ..base, low: 0 },
    Setting { ..base, high: 5 },
  ]
}

test "what's served is always a fresh replay of the current version" (actions: Actions)
    with scenarios {
  with_server(() => {
    var lines: List<(Page, Bool)> = List.filled_by(30, i => (i * i % 10, i % 3 == 0))
    var version = 1, asked = Set<Setting>()
    ann = founder("ann")
    trace = upload(ann, "boot", trace_text(lines))
    for action in actions {
      match action {
        :amend(drawn, offset) => {
          new_lines: List<(Page, Bool)> = drawn else copy lines
          replaces = version + offset
          reply = amend(ann, trace, replaces, trace_text(new_lines))
          if replaces < 1 {
            expect reply.status() == 400
          } else if new_lines == lines {
            expect reply.int_at("version") == version
          } else if replaces == version {
            version += 1
            asked = Set()
            lines = new_lines
            expect reply.int_at("version") == version
          } else {
            expect reply.status() == 409 and reply.text_at("error") == "amended"
          }

          expect ann.get("{trace}/file").body == trace_text(lines)
        }
        :ask(wants_all) => {
          settings = near_settings().first_items(if wants_all { 5 } else { 2 }).map(it => it)
          reply = ann.post("{trace}/replays", json.object().put("settings", settings).finish())
          expect reply.int_at("replayed") == settings.count(setting => not asked.has(setting))
          for i, setting in settings {
            expect reply.json_at("results.{i}.counts") == fresh_counts(lines, setting)
            asked.add(setting)
          }
        }
        :crash => {
          power_loss()
          start([])
        }
      }

      listed = ann.get("{trace}/results")
      expect listed.int_at("version") == version and listed.int_at("results.size") == asked.size
      for i, setting in asked.keys().sorted() {
        expect listed.json_at("results.{i}.counts") == fresh_counts(lines, setting)
      }
    }
  })
}

// ## Searches

type FewTraces = List<Lines> where 1 <= it.size <= 3
type Sizes = List<Page> where 1 <= it.size <= 3
type CountName = faults | refaults | stalls | sweeps
type Percent = Int where 0 <= it <= 100
type Top = Int where 1 <= it <= 12

fn count_in(counts: Str, name: Str) -> Int { json.parse(counts).at(name).int() }

// Each candidate that's within the limits, as the numbers that it ranks by and its counts.
fn plain_search(
  traces: FewTraces,
  candidates: [Setting],
  limits: Map<Text, Int>,
  minimize: [Text],
) -> List<(List<Int>, Text)> {
  var qualified = List<(List<Int>, Text)>()
  for setting in candidates {
    counts = traces.map(lines => fresh_counts(lines, setting))
    is_over = counts.any(one => {
      limits.any(
        (name, limit) => count_in(one, name) * 1_000_000 > limit * count_in(one, "accesses")
      )
    })

    var rank = minimize.map(name => {
      if name == "memory" { Int(setting.memory) } else { counts.sum(one => count_in(one, name)) }
    })

    rank.extend([setting.memory, setting.min, setting.low, setting.high])
    if not is_over { qualified.push((rank, "[{counts.join(",")}]")) }
  }

  qualified.sorted()
}

test "a search gives what replaying every candidate and sorting would" (
  traces: FewTraces,
  memories: Sizes,
  percents: List<(CountName, Percent)>,
  measures: (Measure, List<Measure>),
  top: Top,
  already_kept: List<(Page, Page)>,
) with scenarios {
  var candidates = List<Setting>()
  for memory in Set.of(memories) {
    for (min, low, high) in [(0, 1, 1), (0, 1, 3), (0, 2, 3), (1, 1, 1), (1, 1, 3), (1, 2, 3)] {
      if high <= memory { candidates.push(Setting { memory, min, low, high }) }
    }
  }

  limits =
    Map.of(percents.first_items(2), ((count, percent)) => (Text(count.name), percent * 10_000))
  minimize = Set.of([measures.0] + measures.1).keys().map(measure => Text(measure.name))
  keeps_all = each(true, false)
  with_server(() => {
    ann = founder("ann")
    uploaded = List.filled_by(traces.size, i => upload(ann, "{i}", trace_text(traces[i])))
    var kept = List.filled(traces.size, Set<Text>())
    for (on, which) in already_kept.first_items(4) {
      setting = candidates.get(which) else continue
      expect try_settings(ann, uploaded[on % traces.size], [setting]).status() == 200
      kept[on % traces.size].add(written(setting))
    }

    reply = search(ann, uploaded, [
      ("memory", json.encode(memories)),
      ("budget", json.encode(limits)),
      ("minimize", json.encode(minimize)),
      ("top", "{top}"),
      ("keep", if keeps_all { `"all"` } else { `"best"` }),
    ])

    if candidates.is_empty() {
      expect reply.text_at("error") == "no_candidates"
      return
    }

    expected = plain_search(traces, candidates, limits, minimize)
    best =
      expected.first_items(top).map(((rank, _)) => rank.last_items(4).map(n => "{n}").join(","))
    expect reply.int_at("candidates") == candidates.size
    expect reply.int_at("qualified") == expected.size
    expect reply.int_at("replayed") == kept.sum(had => candidates.size - had.size)
    expect best_in(reply) == best
    for i, (_, counts) in expected.first_items(top) {
      expect reply.json_at("best.{i}.counts") == counts
    }

    for i, trace in uploaded {
      kept[i].extend(if keeps_all { candidates.map(written) } else { best })
      expect Set.of(listed_on(ann, trace)) == kept[i]
    }
  })
}
