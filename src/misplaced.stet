// The misplaced command: lists the warnings that underlined the wrong text, and where they belong.
import ./conversation { Conversation }
import ./findings
import ./pairings { Pairing }
import ./positions { Range }
import ./quotes { Quote }
import ./reports { Report, Warning }
import ./sessions { Session }
import ./verdicts { Outcome, Screen, Verdict }

// Prints the listing, and returns whether every warning is in place and the stream has no problems.
// `saw` is the text that the user saw underlined, which changes only which warnings are listed.
pub fn print<E>(conversation: Conversation, saw: Text?, print_line: fn(Str) fails E) -> Bool {
  // A stream that has a problem is never called sound, and nor is one with any other verdict.
  claim if succeeds and result {
    (every finding in conversation.findings { finding.level is :note })
      and print_counts(0, conversation.warning_count, 0, _) called
  }

  claim before print_counts(wrong, right, unsure, _) {
    wrong + right + unsure == conversation.warning_count
  }

  var found = conversation.findings, tally = Tally {}
  for session in conversation.sessions {
    var groups = Groups { session, compare: saw is not none }
    found.append(verdicts.judge(session, Entry.new, (entry, outcome) => {
      verdict = outcome.verdict()
      tally.add(verdict, session.reports[entry.order.report])
      if is_listed(outcome, verdict, saw) { groups.add(entry, outcome, verdict) }
    }))

    print_line(session.heading())
    groups.print(print_line)
  }

  print_line("")
  is_sound = findings.print(found, print_line)
  tally.print(conversation.warning_count, print_line)
  is_sound and tally.misplaced == 0 and tally.unjudged(conversation.warning_count) == 0
}

fn is_listed(outcome: Outcome, verdict: Verdict, saw: Text?) -> Bool {
  match saw {
    none => verdict is not :in_place
    some(text) => outcome is :judged(screen) and screen.may_underline(text)
  }
}

// `assumed` counts the warnings in place that are only assumed to be on time.
data Tally { misplaced: Int = 0, in_place: Int = 0, assumed: Int = 0 }

fn Tally.add(edit self, verdict: Verdict, report: Report) {
  match verdict {
    :misplaced => @misplaced += 1
    :in_place => {
      @in_place += 1
      if report.timing() is :on_arrival { @assumed += 1 }
    }
    :unjudged => {}
  }
}

// This includes the warnings that can't be read or lack their request, which no report has.
fn Tally.unjudged(self, total: Size) -> Int { total - @misplaced - @in_place }

fn Tally.print<E>(self, total: Size, print_line: fn(Str) fails E) {
  if @assumed > 0 {
    print_line("assumed to be on time, since no version is named: {@assumed.with_commas()}")
  }

  print_counts(@misplaced, @in_place, @unjudged(total), print_line)
}

fn print_counts<E>(misplaced: Int, in_place: Int, unjudged: Int, print_line: fn(Str) fails E) {
  judged = "{misplaced.with_commas()} misplaced, {in_place.with_commas()} in place"
  print_line("{judged}, {unjudged.with_commas()} unjudged")
}

// A warning's turn in the stream: its report's index in the session, and its own in the report.
data Order { report: Size, warning: Size }

Order is Ordered

fn Order.warning_in(self, session: Session) -> read Warning {
  session.reports[@report].warnings[@warning]
}

// The lines about a warning that need its own version's text, which is gone when it's judged.
// `quote` is its `covers` or `not quoted` line.
data Entry { order: Order, heading: List<Text>, quote: Text, excerpt: List<Text> }

fn Entry.new(pairing: Pairing, warning_index: Size, quote: Quote) -> Entry {
  warning = pairing.report.warnings[warning_index]
  var heading = List<Text>(), excerpt = List<Text>()
  quotes.print_heading(pairing, line => heading.push(line))
  quote.print_excerpt(warning.range, line => excerpt.push(line))

  order = Order { report: pairing.number, warning: warning_index }
  Entry { order, heading, quote: quote.line(warning.range), excerpt }
}

// What the warnings of a session have to share to be alike.
data Likeness { uri: Text, wording: Text, verdict: Verdict, quote: Text }

fn Entry.likeness(self, session: Session, verdict: Verdict) -> Likeness {
  uri = session.reports[@order.report].uri
  Likeness { uri, wording: @order.warning_in(session).text, verdict, quote: @quote }
}

// A session's listed warnings, folded. `compare` adds what the other units would underline.
data Groups { session: read Session, compare: Bool, by_likeness: Map<Likeness, Group> = Map() }

fn Groups.add(edit self, entry: Entry, outcome: Outcome, verdict: Verdict) {
  edit group = @by_likeness.get_or_insert(entry.likeness(@session, verdict), Group(entry.order))
  group.add(@session, entry, outcome, @compare)
}

// Prints the groups in the stream's order.
fn Groups.print<E>(take self, print_line: fn(Str) fails E) {
  var all = List<Group>()
  for _, group in take @by_likeness { all.push(group) }
  all.sort_by(group => group.first)
  for group in all { group.print(@session, print_line) }
}

// Warnings that are alike. Only the lines of the first are kept.
data Group { first: Order, last: Order, count: Size = 0, lines: List<Text> = [] }

fn Group.new(order: Order) -> Group { Group { first: order, last: order } }

// Warnings aren't judged in the stream's order, so the first may be added after others.
fn Group.add(edit self, session: Session, entry: Entry, outcome: Outcome, compare: Bool) {
  @count += 1
  @last = max(@last, entry.order)
  if entry.order > @first { return }

  @first = entry.order
  @lines = entry.heading
  quotes.print_warning(entry.order.warning_in(session), line => @lines.push(line))
  @lines.push(entry.quote)
  @lines.extend(entry.excerpt)
  match outcome {
    :judged(screen) => print_screen(screen, compare, line => @lines.push(line))
    :unjudged(doubt) => if doubt.reason is some(reason) { @lines.push("    not judged: {reason}") }
  }
}

fn Group.print<E>(self, session: Session, print_line: fn(Str) fails E) {
  for line in @lines { print_line(line) }
  if @count > 1 {
    last = session.reports[@last.report].message
    print_line("    and {(@count - 1).with_commas()} more like it, the last in message {last}")
  }
}

fn print_screen(screen: Screen, compare: Bool, print_line: fn(Str)) {
  claim before print_belongs(range, _) { screen.is_covered_by(range) }

  Screen { revision, buffer, encoding, range, spot, .. } = screen
  drawn = quotes.reading(buffer, range, encoding)
  print_line("    drawn on version {revision.version} (from message {revision.message}): {drawn}")
  if compare {
    quotes.print_other_readings(buffer, range, encoding, print_line)
  }

  match spot {
    :at(span) =>
      print_belongs(positions.range_between(buffer, span.start, span.end, encoding), print_line)
    :overwritten(message) => print_line("    overwritten in message {message}")
  }
}

fn print_belongs(range: Range, print_line: fn(Str)) { print_line("    belongs at {range}") }
