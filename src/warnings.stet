// The warnings command: quotes the text that each warning covered.
import ./columns { Encoding }
import ./conversation { Conversation }
import ./findings
import ./pairings { Source }
import ./positions { Range, Resolved }
import ./quotes { print_heading, print_other_readings, print_warning }

// Prints every warning, and returns whether all were quoted and the stream has no other problems.
pub fn print<E>(conversation: Conversation, compare: Bool, print_line: fn(Str) fails E) -> Bool {
  // A stream that has a problem is never called sound.
  claim if succeeds and result {
    every finding in conversation.findings { finding.level is :note }
  }

  claim before print_heading(pairing, _) {
    any session in conversation.sessions { pairing.is_right(session) }
  }

  // Whether a warning can be quoted is judged on its own text and range.
  claim before print_quote(source, range, encoding, _) {
    last print_heading(pairing, _) returned _
      and last print_warning(warning, _) returned _
      and identical(source, pairing.source)
      and range == warning.range
      and any session in conversation.sessions {
        pairing.is_right(session) and encoding == session.agreement().helper
      }
  }

  // A quote is what the warning above it covers, in the text of the revision in the heading above
  // that, with columns counted the helper's way.
  claim before print_covered(text, _) {
    last print_heading(pairing, _) returned _
      and last print_warning(warning, _) returned _
      and pairing.report.warnings.has(warning)
      and pairing.source is :text(buffer)
      and any session in conversation.sessions {
        pairing.is_right(session)
          and positions.covers(buffer, warning.range, session.agreement().helper, text)
      }
  }

  var found = conversation.findings, quoted = 0
  for session in conversation.sessions {
    print_line(session.heading())
    encoding = session.agreement().helper
    found.append(pairings.visit_all(session, pairing => {
      print_heading(pairing, print_line)
      for warning in pairing.report.warnings {
        print_warning(warning, print_line)
        if print_quote(pairing.source, warning.range, encoding, print_line) { quoted += 1 }
        if compare and pairing.source is :text(buffer) {
          print_other_readings(buffer, warning.range, encoding, print_line)
        }
      }
    }))
  }

  print_line("")
  is_sound = findings.print(found, print_line)
  total = conversation.warning_count
  print_line("quoted {quoted.with_commas()} of {total.with_noun("warning", "warnings")}")
  is_sound and quoted == total
}

// Prints the text that the range covers, or else why it can't and returns false.
fn print_quote<E>(
  source: Source,
  range: Range,
  encoding: Encoding,
  print_line: fn(Str) fails E,
) -> Bool {
  // A warning goes unquoted only if its text is missing or its range is refused.
  claim if succeeds {
    result == (source is :text(known) and not positions.is_refused(known, range, encoding))
      and print_covered.calls.size == Int(result)
  }

  quote = quotes.find(source, range, encoding)
  :found(buffer, Resolved { span, .. }) = quote else {
    print_line(quote.line(range))
    return false
  }

  print_covered(buffer.text[span.start..span.end], print_line)
  quote.print_excerpt(range, print_line)
  true
}

fn print_covered<E>(text: Str, print_line: fn(Str) fails E) { print_line(quotes.covers_line(text)) }
