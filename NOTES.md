# Notes

## Rules that must always hold
1. Columns are counted in the unit that the two sides agreed on. Once a run has its `initialize`, its answer and a document, no later message changes its unit.
2. A position inside a character is reported, and never rounded.
3. An edit changes the text in its range and nothing else, and the edits in a message apply in order.
4. A warning is quoted from the version that it names, even if newer edits came first.
5. Text that can't be rebuilt is never guessed at. So no cut in a header gives a wrong text, outside the limits that README.md gives.
6. All damage is reported, which includes anything but whitespace between messages, and none hides the whole messages before or after it.
7. Adding stray output between whole messages never changes a version's text or a warning's quote.
8. A save never changes a text that's known without it.
9. The closing total of `warnings` counts each warning in the readable messages once, even one that can't be read or whose request is missing. The three counts of `misplaced` add up to that total.
10. The range after `belongs at` covers, on the screen, exactly the text that the warning covered.
11. A published warning that names no version is never counted as in place without the output saying what was assumed.

## Other rules
These are the ones that neither SPEC.md nor README.md gives.

### Messages and damage
- The protocol is the Language Server Protocol 3.17.
- Messages are numbered from 1, and a damaged stretch counts as one. Reading goes on at the next `Content-Length`, so the stretch includes that header's `Content-Type` lines, and any spaces before it. If that puts a brace in the stretch, or a space at its end, a log line isn't stray output and casts doubt as other damage does.
- A message was cut off if a `Content-Length` line starts within the length that it gives, since JSON can't hold one.
- Headers may be in any case and end in a bare LF. Whitespace between messages is skipped. Before its `Content-Length` line, a header may have only one `Content-Type` line, which mustn't hold that name again, and any other line there is damage. After it, any `name: value` line is passed over.
- A damaged stretch is *stray output* if it ends with LF, and holds no `{`, no `}`, no `Content-Length` in any case, and no cut header. No rule takes it for an unreadable message: it casts no doubt on an edit, adds no note to a quote, and allows no restart.
- A stretch holds a *cut header* if a line begins with `Content-Type:`, unless that's its last line and has the name only once. So two `Content-Type` lines before one length are a cut. It also holds one if `Content-Type:` comes right after the first letters of either field's name, as in `ConteContent-Type:`. Case and a line's leading spaces don't matter.
- If a JSON object repeats a name, its last value counts.
- An unreadable message is known to have changed a document if it's JSON that opens or edits that document, but lacks a field such as its version.

### Handshakes and restarts
- A helper's choice of a unit that the editor never offered is reported.
- clangd's `offsetEncoding` counts as an offer or a choice, though `positionEncoding` wins. As an offer it has to be a list, and a string there makes `initialize` unreadable. If the editor's offer is missing, the helper's choice is believed. If the choice is missing or unknown, UTF-16 is assumed, and the output says so.
- An answer whose result has a `capabilities` object is the one to `initialize`, unless another unanswered request before it has its id, and no unanswered `initialize` does. Each answer crosses off one request with its id, even one from an earlier session. An error is for `initialize` only if no other request has its id, and any other result never is.
- A helper that's initialized again starts a new session, with its own encoding and documents. So does an answer to `initialize` that comes after another answer, or after both a document and a warning, if its request may be an unreadable message.
- A second answer is otherwise ignored. If an `initialize` follows it, and the next rule pairs the two, the new session still counts as having had its answer, so it doesn't take the next run's.
- An answer and the `initialize` after it, as in a merged log, belong to one session if no document comes between them, and one comes before the next answer. If the next answer comes first, it's that request's, and what the helper said until then was an earlier helper's. If only warnings came before `initialize`, its answer gives those before the first document to an earlier helper.
- An answer that follows damage, in a session that has documents but no answer or warning, is that session's own.
- A warning that names a version, and comes after a restart's request but before both the new run's answer and its first document, is the earlier helper's, whatever follows it. That's the session just before, even if it has no documents.

### Positions and text
- Lines end with LF, CR LF or CR. A character is a code point, so a position may come between a letter and its combining accent.
- `warnings` notes a position past the end of its line or document. An edit's `rangeLength` is ignored.
- A line or column of 10^16 or more lies past every end, in a warning or an edit, however the number is written, and all such numbers are equal. A smaller one has to be a plain integer, and not negative. An integer of 2^53 or more may be in quotes, as JavaScript sends it. Any other value but null gets the reason `must be a plain whole number, 0 or more`.
- Half of a surrogate pair in a document becomes U+FFFD, which is as wide in every unit, and gets a note. Two halves that come in separate edits aren't joined, so a position between them isn't inside a character.

### Saves
- A version whose text comes from a save keeps its `(from message N)`. That text holds from the version's own message on, so also for a warning or an `--at` before the save.
- Half of a surrogate pair in a save gets its note only if the save is used.
- A save changes nothing, and gets no note, if its `text` or URI is missing or isn't a string, or if the session has no version of that exact URI.
- After an unreadable message, even the very next number doesn't let a save be used if the document was closed or reopened first, or if an unreadable message is known to have changed it. The save could put a later text under the earlier version's number, against rules 4 and 5.

### Warnings
- Every diagnostic counts as a warning, whatever its severity, and whether it was published or asked for. One that names no version is about the text at the time of the request only if it answers `textDocument/diagnostic`, whole or in parts. In a workspace's answer, it's about the text when it arrived. An answer of "unchanged" isn't listed again.
- If a warning names no version, or a number that was used twice, the output says which version was assumed.
- A warning may come before the version that it names, as it can in a merged log.
- If an unreadable message was a reopening, a later warning that names an old version's number is quoted from that old version, with a note that the unreadable message may be the one that's meant.
- The helper or the user may write a URI with other percent escapes, with its drive letter in another case, or as `file:/a` for `file:///a`, and the other way round. A path that's given to `show` may have its drive letter in either case too. If the editor used several such spellings, each is a document of its own. A warning then goes to the one that it spells exactly, with a note that names the others.
- Only the stream is read, so a warning on a file that the editor never opened can't be quoted. That includes notebook cells, whose messages aren't replayed.

### Judging a warning, for `misplaced`
- The screen is a version from the warning's own session, and the range is drawn on it in the editor's unit. A position past an end is drawn at that end.
- The text that `warnings` quotes is *carried* to the screen through each edit, in order. A whole new text, or a reopening, is one edit of everything.
- Each edit is first trimmed, in whole characters, of the longest start that its old and new text share, and then of the longest end. It's skipped if nothing is left.
- An edit that ends at or before the carried text's start moves it. Otherwise, one that starts at or after its end leaves it. Any other *overwrites* it for good, as does one that leaves either end between CR and LF.
- A warning that isn't drawn exactly where it was carried is *misplaced*, even on equal text.
- But it's *unjudged* if it can't be read or quoted, or lacks its request, or else for the first of these reasons that fits: `it came before its version`, `the document was closed` (when it arrived), `a later text is unknown`. The last means unknown text on the way to the screen, even in the middle of a message or after an overwrite, or an unreadable message between the screen's version and the warning.
- No text is carried through an edit that couldn't be applied, even if a save supplies the version that it made.
- A warning is still judged if an unreadable message, and then a whole new text, came between its version and the screen. If that message was an edit, it and the whole text are taken for one edit, and only the damage is reported.
- Warnings are *alike* if they share their session, URI as written, wording, verdict, and `covers` or `not quoted` line. The wording is the warning's message, and the verdict is just misplaced, in place or unjudged, so neither the severity nor the reason keeps two warnings apart.

### Output
- `warnings` lists by document and then by version. Warnings that have no version in the stream come last.
- `misplaced` lists each session's warnings in stream order. In one answer, the document's own come before those of related documents. One that can't be read, or lacks its request, is reported as a problem and has no entry.
- On standard error, `show` reports what was found in reading the messages, such as damage or a disagreement about the unit. It also says there if the helper's answer is missing, if a text has half of a surrogate pair, and why it can't print a version.
- All output but the document that `show` prints escapes control characters.
- Counts have commas from 1,000. Message numbers, versions and positions don't.
