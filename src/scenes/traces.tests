// Scenes of uploading a trace, and of the files that are refused.
import server/scenarios { power_loss, start }
import ../main { with_server }
import ./helpers {
  amend, founder, results_in, sign_up, teammate, three_reads, trace_p, try_sample_setting, upload,
}

test "a trace outlasts a power failure, and is shared with the team until it's deleted"
    with scenarios {
  with_server(() => {
    ann = founder("ann")
    bo = teammate("bo", ann)
    contents = "# first capture\nr 1\nw 2\n"
    trace = upload(ann, "boot", contents)
    power_loss()
    start([])

    shown = bo.get(trace)
    expect shown.text_at("name") == "boot" and shown.int_at("version") == 1
    expect shown.int_at("accesses") == 2 and shown.int_at("bytes") == contents.size
    expect bo.get("/traces").json_at("traces.0") == shown.body
    expect bo.get("{trace}/file").body == contents

    expect bo.delete(trace).status() == 204
    expect ann.get(trace).status() == 404 and ann.get("/traces").int_at("traces.size") == 0
  })
}

test "a name belongs to one trace in each team" with scenarios {
  with_server(() => {
    ann = founder("ann")
    _ = upload(ann, "boot", "r 1")
    _ = upload(founder("bo"), "boot", "r 2")
    expect ann.post("/traces?name=boot", "r 1", :text).status() == 200
    expect ann.post("/traces?name=boot", "r 2", :text).text_at("error") == "name_taken"
  })
}

test "a name has at most 200 bytes, and isn't blank" with scenarios {
  with_server(() => {
    ann = founder("ann")
    for name in ["a".repeat(200), "é".repeat(100)] {
      _ = upload(ann, name.percent_encode(), trace_p)
    }

    for name in ["a".repeat(201), "é".repeat(101), "  ", ""] {
      expect ann.post("/traces?name={name.percent_encode()}", trace_p, :text).status() == 400
    }

    expect ann.get("/traces").int_at("traces.size") == 2
  })
}

test "whatever fails, an acknowledged upload is kept and a retry doesn't save it twice"
    with scenarios {
  with_server(() => {
    ann = founder("ann")
    first = simulate(() => ann.post("/traces?name=boot", "r 1", :text))
    retry = ann.post("/traces?name=boot", "r 1", :text)
    if first.end is :status(201) { expect retry.status() == 200 and retry.body == first.body }
    expect ann.get("/traces").int_at("traces.size") == 1
    expect ann.get("/traces/{retry.text_at("id")}/file").body == "r 1"
  })
}

// ## Files that are refused

test "an upload that isn't a trace is refused, and says where" with scenarios {
  with_server(() => {
    ann = founder("ann")
    refused = ann.post("/traces?name=boot", "r 1\nx 2\n", :text)
    expect refused.status() == 400 and refused.text_at("message").starts_with("line 2 ")
    expect ann.post("/traces?name=boot", "# nothing\n", :text).text_at("error") == "bad_trace"
    expect ann.post("/traces", "r 1", :text).status() == 400
    expect sign_up("bo").post("/traces?name=boot", "r 1", :text).text_at("error") == "no_team"
    expect ann.get("/traces").int_at("traces.size") == 0
  })
}

test "a comment can't hide the lines after a lone carriage return" with scenarios {
  with_server(() => {
    ann = founder("ann")
    trace = upload(ann, "boot", "r 1 # c\r\nr 2\r\nr 3\r")
    expect ann.get(trace).int_at("accesses") == 3
    expect ann.get(upload(ann, "build", "r 1\r\r\nr 2\n")).int_at("accesses") == 2

    listed = ann.get("/traces").body
    for (contents, line) in [("r 1 # c\rr 2\rr 3\r", 1), ("r 1\n# a\rr 2\nr 3\n", 2)] {
      for refused in [
        ann.post("/traces?name=cr", contents, :text),
        amend(ann, trace, 1, contents),
      ] {
        expect refused.status() == 400 and refused.text_at("error") == "bad_trace"
        expect refused.text_at("message").starts_with("line {line} ")
      }
    }

    expect ann.get("/traces").body == listed
  })
}

test "an upload or an amendment with a Content-Range is refused" with scenarios {
  with_server(() => {
    ann = founder("ann")
    trace = upload(ann, "boot", three_reads)
    kept = results_in(try_sample_setting(ann, trace))
    listed = ann.get("/traces").body
    resumer = ann.with_header("Content-Range", each("bytes 8-11/12", "bytes 0-3/4", "nonsense"))
    for refused in [
      amend(resumer, trace, 1, "r 3\n"),
      resumer.post("/traces?name=tail", "r 3\n", :text),
    ] {
      expect refused.status() == 400 and refused.text_at("error") == "partial_upload"
    }

    expect ann.get("/traces").body == listed and ann.get("{trace}/file").body == three_reads
    expect results_in(ann.get("{trace}/results")) == kept
  })
}

// A TestClient can't send these.
test "a Content-Range that's empty or repeated is refused too" with scenarios {
  with_server(() => {
    ann = founder("ann")
    var head = "POST /traces?name=tail HTTP/1.1\r\nHost: 127.0.0.1\r\nContent-Length: 4\r\n"
    for (name, value) in ann.headers { head.add("{name}: {value}\r\n") }
    head.add(each("Content-Range:\r\n", "content-range: bytes 0-3/4\r\n".repeat(2)))
    refused = scenarios.write("ann", "{head}\r\nr 3\n", 2s)[0]
    expect refused.status() == 400 and refused.text_at("error") == "partial_upload"
  })
}
