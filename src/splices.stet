// What an edit really changed in a text, and where that leaves the rest. Offsets are bytes.
import ./buffer { Buffer }
import ./columns { Encoding }
import ./drafts { Change }
import ./positions

pub data Stretch { start: Size, end: Size }

// The text from `start` to `end` gave way to `new_size` bytes.
pub data Splice { start: Size, end: Size, new_size: Size }

// Returns what a change would do to the text, or none if it leaves it as it is, or unknown.
pub fn of_change(buffer: Buffer, change: Change, encoding: Encoding) -> Splice? {
  match change {
    :whole(text) => trim(0, buffer.text, text)
    :part(range, text) => {
      span = positions.resolve(buffer, range, encoding) catch _ { return none }
      trim(span.start, buffer.text[span.start..span.end], text)
    }
    :lost(_) | :gap(_) => none
  }
}

// Leaves out the start that both texts share, and then the end.
fn trim(start: Size, old_text: Str, new_text: Str) -> Splice? {
  head = old_text.common_prefix(new_text).size
  tail = old_text[head..].common_suffix(new_text[head..]).size
  if head == old_text.size and head == new_text.size { return none }
  Splice {
    start: start + head,
    end: start + old_text.size - tail,
    new_size: new_text.size - head - tail,
  }
}

// Returns where a stretch is in the text that the splice left, or none if it was overwritten.
pub fn Splice.carry(self, stretch: Stretch, after: Buffer) -> Stretch? {
  growth = @new_size - (@end - @start)
  carried = if @end <= stretch.start {
    Stretch { start: stretch.start + growth, end: stretch.end + growth }
  } else if @start >= stretch.end {
    stretch
  } else {
    return none
  }

  // The splice may have joined a CR to an LF across one end.
  if after.has_position(carried.start) and after.has_position(carried.end) { carried } else { none }
}
