# Notes

## Open questions
There are none.

## Rules that must always hold
1. Every example that's printed decodes to the values that I wrote, and each list to exactly my items: as many, and in order. Nothing is cut or wrapped to make it fit.
2. A length or a checksum covers exactly the bytes that I declared, before or after escaping as I said. In a list, lengths, checksums and echoes are worked out for their own item, never for its neighbor.
3. A calculation that depends on itself is refused, and I'm told which fields are in the circle.
4. A value is only ever echoed from an earlier message. If I refer to a later one, I'm told which fields.
5. An existing example passes only if every byte is right, including those of every item, and the padding of a value that's stated or echoed. If it doesn't, I'm shown the first wrong field.
6. If a build is refused, it prints no examples, so half a manual can't pass for a whole one.
7. A padded field always has exactly its declared size before escaping, and holds my value followed by nothing but its pad byte.
8. Say a message ends with a constant, just after text or bytes with `until` or no size. If adding some or all of that constant makes my hex right, I'm told that it's missing or cut short. The correction keeps every byte that I wrote, and adds the fewest.
9. A file means the same, whether its lines end with LF, CR LF or CR.

## Other rules
These add to SPEC.md, README.md and REFERENCE.md.

### Runs and verdicts
- A check stops at the first wrong message of each conversation, and counts the later ones as skipped.
- A check with no hex to check, or a build with no conversation, is refused.
- A mistake in the files themselves ends the run, and only the first is reported.
- A value that can't be worked out, such as 256 in a `u8`, is a wrong example on a line with hex. On a line without, it's a refused file, even if it was echoed from earlier hex. The same goes for a wrong number of items, for picking one that isn't there, and for a padded value that's too long or ends with its pad byte.
- A check holds a `default` field to its default, unless the line states another value.

### Where a field ends
- A receiver is assumed to know where a message ends. Hex that it would split differently, as when a field holds its own delimiter, is a wrong example and not a refused file.
- A field with no size, or a bare `list`, is read as the shortest that lets the later fields fit, with their constants in place and the computed lengths and counts right, those inside records aside. Such a length may also use fields, echoes and counters, but not a checksum. If that isn't the value that was meant, a build refuses the message, and a check can fail it.
- If every end of such a field spoils a constant or a length, a check takes the shortest bytes or text that let the later fields take the rest of the hex. A bare list would sooner spoil a constant than a length.
- A size or a count may use a later list only by its count or its length, and only if that's constant. A size inside a bare list can't use that list's count.
- Unless the items are stated, a check believes a count of items that take no bytes up to 65,535 more than the hex has bytes, and reads at most 255 empty items in a row into a bare list.
- Only the pad bytes at the very end of a field are padding, so if nothing states the value, `[41 20 00 20]` padded with `[20]` is right, and reads as `"A \x00"`.
- A size that's counted `after escaping` isn't fixed, so that field can't be padded.

### Blame
- The first wrong field is the first on the wire whose bytes differ from the correct message's, so if one of two equal bytes is missing, it's the second. A field whose right bytes are all in place is only named if it runs on into wrong ones, or breaks its size.
- A check's "corrected" bytes trust the values that it read from the hex. They're left out if no valid message has those values.
- Rule 8 only adds bytes after the hex, and a `default` isn't a constant. The constant may end the last record of a list, if the hex has at least a byte of that record.
- A stated value says where its `until` delimiter belongs. So a delimiter that's missing there is blamed, even if a receiver would take a later byte for it.
- A guess only leaves bytes over if the bytes before them would pass a check. So two lines that were pasted as one message go on after the first line's `until` delimiter.
- If a count of items that take bytes is more than 255 above the size of the hex, a check blames the count or the whole list, and not the first item that's missing.

### Formulas
- A circular message is refused even if no conversation uses it, or if the circle runs through defaults that a conversation would replace.
- A list's count doesn't depend on its items' values, so an item may use it without making a circle. A record's default that every item replaces refers to nothing.
- If a file declares a CRC named `count`, then `count` of one list counts its items, and any other call is the CRC.
- A bracket after the keywords `is`, `default` and `as` begins hex. So to pick from a list with such a name just after `default`, write `default (is[0])`.
- A value's name, such as `busy`, stands for its number only if it's the whole formula, and then it wins over a field with that name.
- A divisor has to be above 0, and `%` is never negative. A calculation has to fit in 128 bits, and may nest 999 deep.

### Printing
- An item of the same message is explained as `same as ids[1]`, an echo's count as `computed as count(Query.ids)`, and a whole echo with no items as `echoes ids of message 1`.
- If two names have the same number, the first is the one that's shown.
- A description's last full stop is dropped. A title, a note or a description can't hold a tab, or a mark that sets the direction of text.
- In Markdown, a space that begins some text or follows another is printed as `&nbsp;`, so that every space in a value shows.
