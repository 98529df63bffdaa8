# Notes

## Open questions
SPEC.md is a brief, so these were decided without the owner.
- **Which protocol is it?** Taken to be the Language Server Protocol 3.17, with both directions saved in one stream.
- **What becomes of a document after an edit that falls inside a character?** Any text would be a guess. So that version is unknown, as are those built on it, until the editor sends the whole text again.
- **What if the helper chooses a unit that the editor never offered?** That's reported. Edits are then counted in UTF-16 units, the protocol's default, and warnings in the helper's unit.
- **Which version does a warning mean if it names none, or names a number that was used twice?** The newest that fits when it arrived, and the output says that this was assumed.

## Rules that must always hold
1. Columns are counted in the unit that the two sides agreed on.
2. A position inside a character is reported, and never rounded.
3. An edit changes the text in its range and nothing else, and the edits in a message apply in order.
4. A warning is quoted from the version that it names, even if newer edits came first.
5. Text that can't be rebuilt is never guessed at.
6. No damage in the stream goes unreported, or hides the messages that came before it.
