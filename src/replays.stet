// Replays a stored trace through the reclaimer.
import cores
import error
import server/attachments
import server/blobs
import ./reclaimer { Counts, Reclaimer, Setting }
import ./state { database, Result, Trace }
import ./trace_format

pub fn run(trace: Trace, setting: Setting) -> Result {
  contents = read_file(trace.file)
  finished = cores.compute(() => replay(contents, setting)) catch bad {
    fail error.other("a stored trace is damaged at line {bad.number}")
  }

  counts = finished else fail error.unavailable("the replay was stopped")
  Result { version: trace.version, counts }
}

fn read_file(file: attachments.File) -> List<u8> {
  var contents = List<u8>()
  contents.reserve(file.blob.size)
  blobs.read(
    database.upload_folder(),
    file.blob,
    0,
    file.blob.size,
    chunk => contents.extend(chunk),
  )
  if contents.size != file.blob.size { fail error.other("a stored trace is cut short") }
  contents
}

fn replay(contents: [u8], setting: Setting) -> Counts {
  claim if succeeds { result.peak_resident <= setting.memory }

  var reclaimer = Reclaimer(setting)
  trace_format.each_access(contents, access => reclaimer.replay(access))
  reclaimer.counts
}
