// The route that lists a trace's results, and what any reply that shows a result has to meet.
import json { Json }
import server/http { Request, SignedIn }
import server/verbs { Verbs }
import ./access { Viewer }
import ./outcome { are_right }
import ./reclaimer { Counts, Setting }
import ./state { database, row_in, State, Trace }

pub fn add_routes(edit router: http.Router<Text>) { router.read("GET /traces/:id/results", list) }

pub data ResultResponse is Json { setting: Setting, counts: Counts }

data ResultPage { name: Text, version: Int, results: List<ResultResponse>, next: Text? }
ResultPage is Json { writes_null = true }

type PageSize = Int where 1 <= it <= 1_000
data PageQuery is http.Query { from: Text = "", limit: PageSize = 100 }

fn list(caller: SignedIn<Text>, request: Request, id: Str, query: PageQuery) -> ResultPage {
  claim if succeeds {
    any result_page(_, _, asked, _) returned page { asked == id and identical(page, result) }
  }

  database.read(request, state => result_page(state, access.viewer_for(state, caller), id, query))
}

fn result_page(state: State, viewer: Viewer, id: Str, query: PageQuery) -> ResultPage {
  claim succeeds == (state.traces.row((viewer.team(), id)) is not none)
  claim if succeeds {
    is_current(state, viewer.team(), id, result.version, result.results)
  }

  Trace { name, version, .. } = access.trace(state, viewer, id)
  rows = state.results.all().under((viewer.team(), id))
  page = rows.page(query.from, query.limit, ((_, _, setting), _) => some(setting))
  results = page.items.map(setting => kept_result(state, viewer, id, setting))
  ResultPage { name, version, results, next: page.next }
}

// A reply names the trace's current version, and has only results that are stored for that trace.
// So their counts are those of a fresh replay of its current file.
pub spec fn is_current(
  state: State,
  team: Str,
  id: Str,
  version: Int,
  shown: [ResultResponse],
) -> Bool {
  row = state.traces.row((team, id)) else return false
  trace = row_in(row)
  version == trace.version and every item in shown {
    state.results.row((team, id, item.setting)) is some(stored)
      and item.counts == row_in(stored).counts
      and (if state.has_only_current_results() { row_in(stored).version == version })
      and (if state.has_right_counts() { are_right(item.counts, trace.file.sha256, item.setting) })
  }
}

pub fn kept_result(state: State, viewer: Viewer, id: Str, setting: Setting) -> ResultResponse {
  kept = access.result_for(state, viewer, id, setting)
    else panic("results last as long as their version")
  ResultResponse { setting, counts: kept.counts }
}
