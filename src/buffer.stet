// A document's text, with an index of its lines that is kept up to date as the text is edited.

pub type Buffer { pub readonly text: Text, pub readonly line_starts: List<Size> }
  // The index is never stale: it lists every line of the text, in order, and nothing else.
  claim lists_line_starts(@line_starts, @text, 0, @text.size + 1)

pub fn Buffer.new(take text: Text) -> Buffer {
  claim result.text == old text

  line_starts = find_line_starts(text, 0, text.size)
  Buffer { text, line_starts }
}

// Returns a line without its line break. Lines are numbered from 0.
pub fn Buffer.line(self, number: Size) -> Str {
  require number < @line_starts.size
  claim is_within_line(@text, @line_starts[number], @line_starts[number] + result.size)
  claim is_line_end(@text, @line_starts[number] + result.size)
  claim result == @text[@line_starts[number]..@line_starts[number] + result.size]

  start = @line_starts[number]
  next = @line_starts.get(number + 1) else return @text[start..]
  is_crlf = next - start >= 2 and @text[next - 2] == '\r'
  @text[start..next - if is_crlf { 2 } else { 1 }]
}

// True if a line and a column can name the offset: it isn't inside a character or a CR LF.
pub fn Buffer.has_position(self, offset: Int) -> Bool {
  @text.is_boundary(offset) and not (@text.get(offset - 1) == '\r' and @text.get(offset) == '\n')
}

// Replaces the text between two byte offsets.
pub fn Buffer.replace(edit self, start: Size, end: Size, new_text: Str) {
  require start <= end, @text.is_boundary(start), @text.is_boundary(end)
  claim @text.bytes == (old @text).bytes[..start] + new_text.bytes + (old @text).bytes[end..]

  @text.replace_range(start, end, new_text)

  // The lines that start at either edge are found again too, since an edit can join a CR to an LF.
  first = @line_starts.partition_point(offset => offset < start)
  last = @line_starts.partition_point(offset => offset <= end)
  growth = new_text.size - (end - start)
  for edit offset in @line_starts[last..] { offset += growth }
  @line_starts.replace_range(first, last, find_line_starts(@text, start, start + new_text.size))
}

// Returns the offsets from `first` to `last`, inclusive, at which a line starts.
fn find_line_starts(text: [u8], first: Size, last: Size) -> List<Size> {
  require first <= last <= text.size
  claim lists_line_starts(result, text, first, last + 1)

  var starts = List<Size>()
  for offset in first..last + 1 {
    if offset == 0 or ends_line_break(text, offset - 1) { starts.push(offset) }
  }

  starts
}

fn ends_line_break(text: [u8], at: Size) -> Bool {
  text[at] == '\n' or (text[at] == '\r' and text.get(at + 1) != '\n')
}

// A line ends with LF, CR LF or CR, as the protocol says.
pub spec fn is_line_start(text: [u8], at: Int) -> Bool {
  if at <= 0 or at > text.size { return at == 0 }
  is_in_crlf = text[at - 1] == '\r' and at < text.size and text[at] == '\n'
  text[at - 1] is '\r' | '\n' and not is_in_crlf
}

pub spec fn is_line_end(text: [u8], at: Int) -> Bool {
  at == text.size or (0 <= at < text.size and text[at] is '\r' | '\n')
}

// True if the offsets are at characters, and have no line break between them.
pub spec fn is_within_line(text: Str, start: Int, end: Int) -> Bool {
  0 <= start <= end <= text.size
    and text.is_boundary(start)
    and text.is_boundary(end)
    and every at in start..end { text[at] is not '\r' | '\n' }
}

pub spec fn lists_line_starts(starts: [Size], text: [u8], from: Int, to: Int) -> Bool {
  (every i in 0..starts.size {
    every j in 0..i { starts[j] < starts[i] }
  })
    and (every start in starts { from <= start < to and is_line_start(text, start) })
    and (every at in from..to {
      if is_line_start(text, at) { starts.has(at) }
    })
}

// The text decides the index.
pub proof fn same_lines(a: Buffer, b: Buffer) {
  require a.text == b.text
  claim a == b
}
