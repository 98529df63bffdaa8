# Reviews

## 2027-01-07, at 7353e1e
**Tried.** 3,000 random conversations with saves, in all three units, against a separate model of texts, quotes, verdicts and the notes for saves: no difference. The same streams doubled, shuffled and corrupted: no panic. By hand: saves beside damage, logs that begin with the file open, merged logs and restarts, halves of surrogate pairs, a stream inside a document, odd JSON, extreme versions, an empty file, a link, a folder, a full disk, and the program's own output as input. For time, 18 shapes of large stream, such as 50,000 sessions or documents and 100,000 saves.

Below, every `initialize` offers all three units, and the document is `file:///a.txt`.

### Bug 1: in a merged log, a restart gives the first run the wrong unit and loses its warnings
1. The answer to `initialize`, choosing `utf-8`
2. `initialize`
3. `didOpen`, version 1: `é teh cat`
4. `didChange`, version 2: 0:3-0:6 becomes `the`
5. `publishDiagnostics`, version 2, at 0:7-0:10
6. The answer to `initialize`, choosing `utf-16`
7. `initialize`

**Right:** `show a.txt 2` prints `é the cat`, as it does for messages 1 to 5 alone, and the warning covers `"cat"`. NOTES.md lets an answer come before its `initialize`, and says that a second answer is ignored "even if an `initialize` follows it, as after a restart in a merged log". Rules 1 and 4 apply too.

**Seen:** `show` prints `é tthecat`, with exit code 0 and nothing on standard error. `warnings` lists three sessions, says that the one from message 2 counts "UTF-16 units, as the two sides agreed", and gives the warning `not quoted: the editor never opened this document`. The warning is lost even if both answers choose `utf-8`. The text is just as wrong if the restart is a cut-off `initialize` and then its answer.

### Bug 2: if a restart's answer is lost, the earlier helper's last warning is quoted from the new run's text
1. `initialize`
2. Its answer, choosing `utf-8`
3. `didOpen`, version 1: `é teh cat`
4. `initialize`
5. `publishDiagnostics`, version 1, at 0:3-0:6
6. The answer to message 4, without its last 10 bytes
7. `didOpen`, version 1: `something else`

**Right:** the warning covers `"teh"`, in the first session, as it does when message 6 is whole. NOTES.md gives a warning "between a restart's request and its answer" to the earlier helper, and no document had been opened by message 6.

**Seen:** `warnings` puts it in the second session, with `covers "eth"` from `something else`. It reports the damage, but the quote's only note is `this message comes before the version that it names`. If the log just ends after message 5, the warning gets `not quoted: the editor never opened this document`.

### Bug 3: `misplaced` takes minutes on warnings that cover a large file, though it lists none
Open a document of 1 MB, in 20,000 lines. Then, 50,000 times, insert `x` at 0:0 and publish one warning on that version, at 0:0-20000:0. The stream is 28 MB.

**Right:** a few seconds, since no warning is late and no quote is printed. `summary` checks the same warnings in 1.6 seconds, and README.md names no cost for a range's length.

**Seen:** 121 seconds to print the heading and `0 misplaced, 50,000 in place, 0 unjudged`.

### For the owner to decide
README.md, NOTES.md or the ticket allows each of these, but each could hurt a user. All were tried.
- **A save that contradicts the rebuilt text is passed over in silence.** Open `abc`, leave out version 2 (which put `x` in front), replace 0:0-0:1 by `y` in version 3, and save `yabc`. Warnings are quoted from `ybc`, with no note and exit code 0. It's the same when damage hides a closing and a reopening, where only the damage is reported. A note that the two differ would change no text.
- **A log that begins with the file open has no handshake, so edits after a save are counted in UTF-16.** If the editor counted bytes, a save of `é teh cat` and message 4 of bug 1 give `é tthecat`, and the next save doesn't mend it. The output does say that the unit is assumed, and `--encoding` is the way out.
- **A restart can get the wrong unit.** In a merged log, a restart's answer that comes before its request is ignored, and UTF-16 is assumed, with exit code 0. In a log that begins mid-session, a restart whose request is cut off gives its unit to the earlier edits, "as the two sides agreed".
- **A late warning goes to the new helper if the editor reopens the document before the restart's answer.** Swap messages 6 and 7 of bug 2, both whole: it covers `"eth"`, with exit code 0.
- **One log line with a brace, such as `config {}`, costs the text** if the editor's versions leap. It also keeps a save right after it from being used, unless an edit with the very next number follows. That's the open question in NOTES.md.
- **An edit that's logged twice is applied twice,** with just the note `version 2 follows version 2` and exit code 0.
- **With whole texts, `misplaced` can blame a warning that was drawn rightly.** From `a teh b` to `A teh B`, a late warning on `teh` is drawn on `"teh"`, and is counted as misplaced and overwritten.
- **`offsetEncoding` as a string makes `initialize` unreadable,** so an otherwise sound stream exits with 1.
- **A warning on a notebook cell** gets `the editor never opened this document`, though the editor did.

## 2027-01-07, second review, at 93af46b
The code is as it was for the review above, so bugs 1 to 3 still stand, and the numbers go on from there.

**Tried.** 4,000 random conversations against a separate model of texts, quotes and the exit code of `warnings`. Half had warnings that the editor asked for, with parts, related documents and ids that both sides use. Half had the two directions merged in a random order. All had other spellings of URIs, and some a unit that wasn't offered. The only difference was bug 6. An edit was cut at every byte, under five styles of header. By hand: other answers that resemble the ones it looks for, two helpers at once, escaped ids and names, odd numbers, emoji and control characters, odd arguments, pipes, and closed input and output. For time, 12 shapes of large stream, such as one message with 100,000 warnings, 40,000 unreadable ones or 50,000 edits. None took over 7 seconds, and nothing panicked.

Below, `initialize` offers all three units unless it says otherwise, and the document is `file:///a.txt`.

### Bug 4: a message that's cut off in a leading `Content-Type` line is never reported, and the text is wrong
Each header has `Content-Type: application/vscode-jsonrpc; charset=utf-8` before its `Content-Length`, as NOTES.md allows.
1. `initialize`
2. Its answer, choosing `utf-8`
3. `didOpen`, version 1: `abc`
4. `didChange`, version 2, which puts `x` in front. Only its first 20 bytes are left: `Content-Type: applic`
5. `didChange`, version 3: 0:0-0:1 becomes `y`

**Right:** the damage is reported, and version 3 is unknown (rules 5 and 6). The editor had `yabc`. The stream shows the cut, in the line `Content-Type: applicContent-Type: application/…`. With `Content-Length` first, no such cut gives a wrong text.

**Seen:** `summary` counts 4 messages, lists no problem and exits with 0. `show a.txt` prints `ybc`, with exit code 0 and nothing on standard error. `show` does the same if anything from 13 to 57 bytes is left. With 1 to 12 bytes, or 58 to 70, the damage is reported, but it still prints a wrong text and exits with 0.

### Bug 5: any answer that has a `capabilities` object is taken for the answer to `initialize`
1. `initialize`, id 1
2. Its answer, choosing `utf-8`
3. `didOpen`, version 1: `é teh cat`
4. The log line `config {}`
5. `workspace/executeCommand`, id 2
6. Its answer, id 2: `{"capabilities": {"format": true}}`
7. `didChange`, version 2: 0:3-0:6 becomes `the`
8. `publishDiagnostics`, version 2, at 0:7-0:10
9. `didSave`: `é the cat`
10. `didChange`, version 3: 0:7-0:10 becomes `dog`

**Right:** one session, in which the warning covers `"cat"` and `show a.txt` prints `é the dog`, as they do if message 6 says `features` in place of `capabilities`. A command's answer may be any JSON, and its request is in the stream. NOTES.md starts a session only at "an answer to `initialize`". Rule 1 applies too.

**Seen:** a second session starts at message 6, and counts UTF-16 units "since the helper chose nothing else". The warning covers `"at"`, and `show` prints `é the cdog`, with exit code 0 and only the log line on standard error. Without messages 9 and 10, the text is lost, as "edited while it isn't open". It needs no damage in a merged log: messages 2, 1, 3, 5, 6, 7 and 8 give `é tthecat`, with exit code 0 and nothing on standard error.

### Bug 6: a disagreement about the unit isn't a problem if the answer comes before `initialize`
1. The answer to `initialize`, choosing `utf-8`
2. `initialize`, offering only `utf-16`
3. `didOpen`, version 1: `é teh cat`
4. `didChange`, version 2: 0:3-0:6 becomes `the`
5. `publishDiagnostics`, version 2, at 0:7-0:10

**Right:** `the two sides didn't agree on the encoding "utf-8"` is a problem, so `summary` and `warnings` exit with 1, and `show` has it on standard error. All that happens if messages 1 and 2 are swapped. NOTES.md allows this order, and says that a unit that was never offered is reported.

**Seen:** `summary` and `warnings` list no problem and exit with 0. Only the session's heading mentions it. `show` says nothing of it at all.

### Bug 7: warnings that the editor asked for are dropped if their answer comes during a restart
1. `initialize`
2. Its answer, choosing `utf-8`
3. `didOpen`, version 1: `é teh cat`
4. `textDocument/diagnostic`, id 2
5. `initialize`
6. The answer to message 4: a full report with a warning at 0:3-0:6
7. The answer to message 5
8. `didOpen`, version 1: `something else`

**Right:** the warning covers `"teh"`. NOTES.md says that such an answer "is about the text at the time of the request", and the new helper has been asked nothing.

**Seen:** the warning isn't listed, and the problem is `these warnings answer a request that isn't in the stream`, though the request is message 4. It's the same with no restart, if a merged log has the answer just before its request.

### For the owner to decide
These are in addition to the list above. README.md or NOTES.md allows each, or doesn't say. All were tried.
- **`misplaced` gives a clean result for a slow helper that names no versions.** Open `é teh cat`, put `xxxx` in front, and then publish a warning on the old `teh` with no version. It prints `0 misplaced, 1 in place` and exits with 0. A published warning with no version is always taken to be about the screen, so it can never be found to be late. `warnings` notes that assumption, but here the note is hidden with the entry.
- **An early warning is quoted from an old version with the same number, with no note.** Open version 1 and close it. In a merged log, a warning on the next version 1 then comes just before the reopening. `warnings` quotes the old text and exits with 0, and doesn't say that the number was used twice.
- **Two handshakes that overlap give the first answer to the second session.** After `initialize`, `initialize`, an answer choosing `utf-8` and one choosing `utf-16`, the second session counts bytes, "as the two sides agreed". An edit in UTF-16 units then gives `étheh cat` for `é the cat`, with exit code 0. Nothing says that a second answer was ignored.
- **`show` is silent about trouble in the edits of a text that it can print.** An edit at 5:1-5:9 of a one-line document is put at its end without a word. Nor does `show` say that an edit split a character, or that its text came from a save. NOTES.md says that it "puts any trouble with the stream on standard error".
- **A save's own version number is ignored.** Begin the log at the edit for version 7. Then a save of `xabc` with `"version": 8` in its `textDocument` comes just before the edit for version 8, which puts `x` in front. `show` prints `xxabc`, with exit code 0.
- **`offsetEncoding` inside the answer's `capabilities` isn't read as a choice,** though that's where the offer has it. With `utf-8` on both sides, the heading says "the helper chose nothing else", and messages 3 and 4 of bug 6 give `é tthecat`, with exit code 0.
- **A helper's message with one bad field costs the text,** if the editor's versions leap. A `publishDiagnostics` with `"version": "1"` "may have been an edit", though its method can be read.
- **One cut message counts as many if its text mentions `Content-Length:`.** Each mention is a problem with a number of its own, so the later messages' numbers shift.
