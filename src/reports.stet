// The helper's warnings, and which revision of a document they're about.
import ./documents { Document }
import ./positions { Range }

// The protocol calls these diagnostics. Errors and hints are among them.
pub data Warning { range: Range, severity: Severity?, text: Text }

pub type Severity = error | warning | information | hint

// The warnings that one message gives for one document.
pub data Report {
  message: Size,
  uri: Text,
  version: Int?,
  asked_in: Size?,         // the request that this answers, if the editor asked
  last_unreadable: Size?,  // the latest message before this one that couldn't be read
  warnings: List<Warning>,
}

// What says which text a report is about. If it's only its arrival, the report is assumed to be on
// time, and can never be found to be late.
pub type Timing = named(version: Int) | asked_in(message: Size) | on_arrival

pub fn Report.timing(self) -> Timing {
  if @version is some(version) { return :named(version) }
  :asked_in(@asked_in else return :on_arrival)
}

pub data NoRevision { reason: Text }

// Returns the index of the revision that the report is about.
pub fn Report.find_revision(self, document: Document) -> Size {
  claim if succeeds { @is_about(document, result) }
  claim if @version is none { succeeds == document.was_open_at(@asked_in else @message) }
  claim if @version is some(version) {
    if document.revisions.any(revision => revision.version == version) {
      succeeds
        and result < document.revisions.size
        and document.revisions[result].version == version
    } else {
      fails
    }
  }

  moment = match @timing() {
    :named(version) => return document.find_version(version, @message)
      else fail NoRevision { reason: "the stream has no version {version} of this document" }
    :asked_in(request) => request  // An answer is about the text as it was when the editor asked.
    :on_arrival => @message
  }

  if not document.was_open_at(moment) {
    fail NoRevision { reason: "no version is named, and the document wasn't open" }
  }

  document.find_newest(moment) else panic("an open document has a revision")
}

// True if the revision has the version that the report names, and is that number's last use if any
// came before the report. If it names none, it's the newest when the report was asked for or sent.
pub spec fn Report.is_about(self, document: Document, index: Int) -> Bool {
  revision = document.revisions.get(index) else return false
  match @version {
    some(version) => revision.version == version and every other, use in document.revisions {
      if use.version == version and use.message < @message {
        other <= index and revision.message < @message
      }
    }
    none => every other, earlier in document.revisions {
      (earlier.message < (@asked_in else @message)) == (other <= index)
    }
  }
}

// Says what was assumed in pairing the report with this revision, and whether it was out of date.
pub fn Report.notes(self, document: Document, index: Size) -> List<Text> {
  var notes = List<Text>()
  match @timing() {
    :named(version) => match document.count_uses(version, @message) {
      0 => notes.push("this message comes before the version that it names")
      1 => {}
      else => notes.push("version {version} was used more than once, so its last use is assumed")
    }
    :asked_in(request) => notes.push(
      "no version is named, so the newest at the request, in message {request}, is assumed"
    )
    :on_arrival => notes.push("no version is named, so the newest at the time is assumed")
  }

  // An unreadable message may be what's meant, unless the revision came between it and the report.
  if @last_unreadable is some(unreadable)
      and not (unreadable < document.revisions[index].message < @message) {
    rival = if @version is some(version) { "another version {version}" } else { "a newer edit" }
    notes.push("message {unreadable} can't be read, and may have been {rival}")
  }

  if document.find_newest(@message) is some(newest) and newest > index {
    newer = document.revisions[newest]
    notes.push("the editor had already sent version {newer.version}, in message {newer.message}")
  }

  notes
}
