// The routes for a team's traces.
import error
import json { Json }
import server/attachments
import server/http { Request, Response, SignedIn }
import server/rules
import server/saved_state { Tx }
import server/verbs { Verbs }
import ./access
import ./packing { Packed }
import ./state { database, row_in, State, Trace, TraceName }

const max_trace_bytes = 64 << 20

pub fn add_routes(edit router: http.Router<Text>) {
  router.read("GET /traces", list)
  router.read("GET /traces/:id", show)
  router.stream("GET /traces/:id/file", download)
  router.write("DELETE /traces/:id", delete)
  router.with(http.Options { max_body: max_trace_bytes, time_limit: 5m }, group => {
    group.write("POST /traces", create)
    group.write("PUT /traces/:id/file", amend)
  })
}

data TraceResponse is Json {
  id: Text,
  name: Text,
  version: Int,
  accesses: Int,
  bytes: Int,
  sha256: Text,
  uploaded_at: Moment,
}

fn describe(id: Str, trace: Trace) -> TraceResponse {
  Trace { name, version, file, accesses, uploaded_at } = trace
  bytes = file.blob.size
  TraceResponse { id, name, version, accesses, bytes, sha256: file.sha256, uploaded_at }
}

data TraceList is Json { traces: List<TraceResponse> }

fn list(caller: SignedIn<Text>, request: Request) -> TraceList {
  database.read(request, state => {
    viewer = access.viewer_for(state, caller)
    ids = state.traces.all().under(viewer.team()).keys().map(((_, id)) => id)
    TraceList { traces: ids.map(id => describe(id, access.trace(state, viewer, id))) }
  })
}

fn show(caller: SignedIn<Text>, request: Request, id: Str) -> TraceResponse {
  describe(id, look_up(caller, request, id))
}

fn download(caller: SignedIn<Text>, edit out: http.Stream, request: Request, id: Str) {
  folder = database.upload_folder()
  loop {
    trace = look_up(caller, request, id)
    attachments.send(
      request,
      folder,
      trace.file,
      "text/plain",
      trace.name,
      edit out,
    ) catch failure {
      // An amendment may free the file before it's opened. If nothing's been sent, send the new
      // one.
      if out.status() == 0 and look_up(caller, request, id).version != trace.version { continue }
      fail failure
    }

    return
  }
}

fn look_up(caller: SignedIn<Text>, request: Request, id: Str) -> Trace {
  database.read(request, state => access.trace(state, access.viewer_for(state, caller), id))
}

fn delete(caller: SignedIn<Text>, request: Request, id: Str) -> Response {
  database.write(request, caller, (state, tx) => {
    viewer = access.writer_for(state, tx)
    _ = access.trace(state, viewer, id)
    state.remove_trace(viewer.team(), id)
    http.empty(204)
  })
}

// ## Uploads
// These don't use idempotency keys. An upload that's sent again is recognized by its contents.

// A file that has been checked and stored, and the team that it counts against.
data Upload { team: Text, file: attachments.File, packed: Frozen<Packed> }

data NewTrace is http.Query { name: TraceName }

fn create(caller: SignedIn<Text>, request: Request, new: NewTrace, body: http.Body) -> Response {
  // An upload never replaces a trace.
  claim before State.save_trace(state, team, id, _, _) { state.traces.row((team, id)) is none }

  with_upload(caller, request, body, (state, tx, upload) => {
    add_trace(edit state, edit tx, new.name, upload)
  })
}

type Version = Int where it >= 1
data Amendment is http.Query { replaces: Version }

fn amend(
  caller: SignedIn<Text>,
  request: Request,
  id: Str,
  amendment: Amendment,
  body: http.Body,
) -> TraceResponse {
  // An amendment never replaces a version other than the one that it names.
  claim before State.save_trace(state, team, saved_id, _, _) {
    saved_id == id
      and state.traces.row((team, id)) is some(replaced)
      and row_in(replaced).version == amendment.replaces
  }

  with_upload(caller, request, body, (state, tx, upload) => {
    describe(id, amend_trace(edit state, tx, id, amendment.replaces, upload))
  })
}

// Checks and stores the body, and then makes the change. The file is deleted unless that saves it.
fn with_upload<T: Copy + Owned>(
  caller: SignedIn<Text>,
  request: Request,
  body: http.Body,
  change: saved_state.EditWith<State, Upload, T>,
) -> T {
  (team, packed) = check_upload(caller, request, body)
  attachments.create_many(
    rules.caller(caller),
    team,
    database.upload_folder(),
    [body.bytes],
    database,
    (state, tx, files) => change(edit state, edit tx, Upload { team, file: files[0], packed }),
  )
}

// Returns the team that the file will count against, and its accesses.
fn check_upload(
  caller: SignedIn<Text>,
  request: Request,
  body: http.Body,
) -> (Text, Frozen<Packed>) {
  // A body is taken for a whole file only if the request doesn't say that it's a range of one.
  claim if succeeds {
    any Request.header_bytes(_, name) returned range {
      name == http.HeaderToRead.of("content-range") and range is none
    }
  }

  team = database.read(request, state => Text(access.viewer_for(state, caller).team()))
  if has_content_range(request) {
    fail error.bad_request("send the whole trace, with no Content-Range", code: "partial_upload")
  }

  packed = request.compute(() => Frozen.of(packing.pack(body.bytes)) catch bad {
    fail error.bad_request("line {bad.number} isn't `r PAGE` or `w PAGE`", code: "bad_trace")
  })

  if packed.accesses == 0 {
    fail error.bad_request("the trace has no accesses", code: "bad_trace")
  }

  (team, packed)
}

fn has_content_range(request: Request) -> Bool {
  // The library refuses to read a header that's sent twice.
  range = request.header_bytes("content-range") catch error.Error { status: 400, .. } {
    return true
  }

  range is not none
}

fn add_trace(edit state: State, edit tx: Tx, name: TraceName, upload: Upload) -> Response {
  viewer = access.writer_in(state, tx, upload.team)
  if state.traces.find(it => it.name, (upload.team, name)) is some(((_, id), _)) {
    existing = access.trace(state, viewer, id)
    if existing.file.sha256 == upload.file.sha256 {
      return http.json_of(200, describe(id, existing))
    }

    fail error.conflict("your team has another trace with that name", code: "name_taken")
  }

  id = tx.new_id()
  if state.traces.has((upload.team, id)) { panic("a new id isn't in use") }
  trace = save_upload(edit state, tx, upload, id, name, version: 1)
  http.json_of(201, describe(id, trace))
}

fn amend_trace(edit state: State, tx: Tx, id: Str, replaces: Version, upload: Upload) -> Trace {
  current = access.trace(state, access.writer_in(state, tx, upload.team), id)
  if current.file.sha256 == upload.file.sha256 { return current }
  if replaces != current.version {
    fail error.conflict(
      "the trace is at version {current.version}, so nothing was replaced",
      code: "amended",
    )
  }

  save_upload(edit state, tx, upload, id, current.name, current.version + 1)
}

fn save_upload(
  edit state: State,
  tx: Tx,
  upload: Upload,
  id: Str,
  name: TraceName,
  version: Int,
) -> Trace {
  Upload { team, file, packed } = upload
  trace = Trace { name, version, file, accesses: packed.accesses, uploaded_at: tx.now }
  state.save_trace(team, id, trace, packed)
  trace
}
