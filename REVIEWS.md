# Reviews

## 2027-01-07, at 7353e1e
**Tried.** 3,000 random conversations with saves, in all three units, against a separate model of texts, quotes, verdicts and the notes for saves: no difference. The same streams doubled, shuffled and corrupted: no panic. By hand: saves beside damage, logs that begin with the file open, merged logs and restarts, halves of surrogate pairs, a stream inside a document, odd JSON, extreme versions, an empty file, a link, a folder, a full disk, and the program's own output as input. For time, 18 shapes of large stream, such as 50,000 sessions or documents and 100,000 saves.

Below, every `initialize` offers all three units, and the document is `file:///a.txt`.

### Bug 1: in a merged log, a restart gives the first run the wrong unit and loses its warnings
1. The answer to `initialize`, choosing `utf-8`
2. `initialize`
3. `didOpen`, version 1: `é teh cat`
4. `didChange`, version 2: 0:3-0:6 becomes `the`
5. `publishDiagnostics`, version 2, at 0:7-0:10
6. The answer to `initialize`, choosing `utf-16`
7. `initialize`

**Right:** `show a.txt 2` prints `é the cat`, as it does for messages 1 to 5 alone, and the warning covers `"cat"`. NOTES.md lets an answer come before its `initialize`, and says that a second answer is ignored "even if an `initialize` follows it, as after a restart in a merged log". Rules 1 and 4 apply too.

**Seen:** `show` prints `é tthecat`, with exit code 0 and nothing on standard error. `warnings` lists three sessions, says that the one from message 2 counts "UTF-16 units, as the two sides agreed", and gives the warning `not quoted: the editor never opened this document`. The warning is lost even if both answers choose `utf-8`. The text is just as wrong if the restart is a cut-off `initialize` and then its answer.

### Bug 2: if a restart's answer is lost, the earlier helper's last warning is quoted from the new run's text
1. `initialize`
2. Its answer, choosing `utf-8`
3. `didOpen`, version 1: `é teh cat`
4. `initialize`
5. `publishDiagnostics`, version 1, at 0:3-0:6
6. The answer to message 4, without its last 10 bytes
7. `didOpen`, version 1: `something else`

**Right:** the warning covers `"teh"`, in the first session, as it does when message 6 is whole. NOTES.md gives a warning "between a restart's request and its answer" to the earlier helper, and no document had been opened by message 6.

**Seen:** `warnings` puts it in the second session, with `covers "eth"` from `something else`. It reports the damage, but the quote's only note is `this message comes before the version that it names`. If the log just ends after message 5, the warning gets `not quoted: the editor never opened this document`.

### Bug 3: `misplaced` takes minutes on warnings that cover a large file, though it lists none
Open a document of 1 MB, in 20,000 lines. Then, 50,000 times, insert `x` at 0:0 and publish one warning on that version, at 0:0-20000:0. The stream is 28 MB.

**Right:** a few seconds, since no warning is late and no quote is printed. `summary` checks the same warnings in 1.6 seconds, and README.md names no cost for a range's length.

**Seen:** 121 seconds to print the heading and `0 misplaced, 50,000 in place, 0 unjudged`.

### For the owner to decide
README.md, NOTES.md or the ticket allows each of these, but each could hurt a user. All were tried.
- **A save that contradicts the rebuilt text is passed over in silence.** Open `abc`, leave out version 2 (which put `x` in front), replace 0:0-0:1 by `y` in version 3, and save `yabc`. Warnings are quoted from `ybc`, with no note and exit code 0. It's the same when damage hides a closing and a reopening, where only the damage is reported. A note that the two differ would change no text.
- **A log that begins with the file open has no handshake, so edits after a save are counted in UTF-16.** If the editor counted bytes, a save of `é teh cat` and message 4 of bug 1 give `é tthecat`, and the next save doesn't mend it. The output does say that the unit is assumed, and `--encoding` is the way out.
- **A restart can get the wrong unit.** In a merged log, a restart's answer that comes before its request is ignored, and UTF-16 is assumed, with exit code 0. In a log that begins mid-session, a restart whose request is cut off gives its unit to the earlier edits, "as the two sides agreed".
- **A late warning goes to the new helper if the editor reopens the document before the restart's answer.** Swap messages 6 and 7 of bug 2, both whole: it covers `"eth"`, with exit code 0.
- **One log line with a brace, such as `config {}`, costs the text** if the editor's versions leap. It also keeps a save right after it from being used, unless an edit with the very next number follows. That's the open question in NOTES.md.
- **An edit that's logged twice is applied twice,** with just the note `version 2 follows version 2` and exit code 0.
- **With whole texts, `misplaced` can blame a warning that was drawn rightly.** From `a teh b` to `A teh B`, a late warning on `teh` is drawn on `"teh"`, and is counted as misplaced and overwritten.
- **`offsetEncoding` as a string makes `initialize` unreadable,** so an otherwise sound stream exits with 1.
- **A warning on a notebook cell** gets `the editor never opened this document`, though the editor did.
