// What an edit really changed in a text, and where that leaves the rest. Offsets are bytes.
import ./buffer { Buffer }
import ./columns { Encoding }
import ./drafts { Change }
import ./positions { Resolved, Span }

// The text from `start` to `end` gave way to `new_size` bytes.
pub data Splice { start: Size, end: Size, new_size: Size }

// Returns what a change would do to the text, or none if it leaves it as it is, or unknown.
pub fn of_change(buffer: Buffer, change: Change, encoding: Encoding) -> Splice? {
  // The text before and after the splice is untouched, whatever was trimmed.
  claim every after: Buffer {
    if drafts.changes_to(buffer, change, encoding, after) {
      match result {
        some(splice) => splice.turns(buffer.text, after.text)
        none => after.text == buffer.text
      }
    }
  }

  match change {
    :whole(text) => trim(buffer.text, 0, buffer.text.size, text)
    :part(range, text) => {
      Resolved { span, .. } = positions.resolve(buffer, range, encoding) catch _ { return none }
      proof positions.one_offset(buffer, range.start, encoding)
      proof positions.one_offset(buffer, range.end, encoding)

      trim(buffer.text, span.start, span.end, text)
    }
    :unreadable(_) => none
  }
}

// Leaves out the start that an edit's old and new text share, and then the end.
fn trim(text: Str, start: Size, end: Size, new_text: Str) -> Splice? {
  require start <= end, text.is_boundary(start), text.is_boundary(end)
  spec after = text.bytes[..start] + new_text.bytes + text.bytes[end..]
  claim match result {
    some(splice) => splice.turns(text, after)
    none => after == text.bytes
  }

  old_text = text[start..end]
  head = old_text.common_prefix(new_text).size
  tail = old_text[head..].common_suffix(new_text[head..]).size
  if head == old_text.size and head == new_text.size { return none }
  Splice { start: start + head, end: end - tail, new_size: new_text.size - head - tail }
}

// Returns where a span is in the text that the splice left, or none if it was overwritten.
pub fn Splice.carry(self, span: Span, after: Buffer) -> Span? {
  // What's carried is the same text.
  claim every before: Buffer {
    if @turns(before.text, after.text) and span.fits(before) and result is some(carried) {
      carried.fits(after) and carried.bytes_in(after) == span.bytes_in(before)
    }
  }

  growth = @new_size - (@end - @start)
  carried = if @end <= span.start {
    Span { start: span.start + growth, end: span.end + growth }
  } else if @start >= span.end {
    span
  } else {
    return none
  }

  // The splice may have joined a CR to an LF across one end.
  if after.has_position(carried.start) and after.has_position(carried.end) { carried } else { none }
}

// True if the two texts are the same outside the splice.
pub spec fn Splice.turns(self, before: [u8], after: [u8]) -> Bool {
  @start <= @end <= before.size
    and after.size == before.size - (@end - @start) + @new_size
    and after[..@start] == before[..@start]
    and after[@start + @new_size..] == before[@end..]
}
