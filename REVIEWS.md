# Reviews

## 2027-01-08, of da2c0ec

I compared 6,000 generated protocols with an encoder of my own. They mixed escapes, padding, lists,
lengths and CRCs. Each built message was checked with and without its values, both intact and with
bytes changed, dropped, added or cut off. I also ran 80,000 odd layouts and formulas (most are
refused), ten kinds of message with 10,000 records, and the gaps that README.md and NOTES.md name.

No build printed a wrong byte, no damaged hex passed with its values stated, and nothing panicked.
I found four bugs. In the first three, wrong hex does fail, but the report names a field that's right.

### Bugs

**1. A wrong length in a list of five records is blamed on a byte of text, which the correction spoils.**

    message Log from device {
      n     u8 = count(items)
      items list(n) { size u8 = length(data), data text(size) }
      crc   u16be = crc16_xmodem(n..items)
    }

Check `Log is [HEX]`, where HEX is five records of 64 `A`s, with the first size written in decimal:

    python3 -c "print('05 64', '41'*64, ('40' + '41'*64)*4, 'F9 AD')"

- Right: `items[0].size`, at offset 1, by rule 5 of NOTES.md. With `40` there, the message passes.
  README.md only warns of this past about 1 KB or 40 records, and this has 328 bytes.
- Got: `Log.items[1].size, at offset 102, is wrong`, found `[41]`, expected `[19]`. That byte is in the
  middle of the second record's text. The correction keeps the wrong `64`, and rewrites text and the CRC.
- With random data and that slip in one record, the blame was wrong in 11 of 40 tries for 5 records of
  64 bytes, 23 of 40 for 12 of 32 bytes, and 20 of 40 for 20 of 20 bytes. Stating the items avoids it.

**2. A record that lacks its last byte is blamed on its data, even with every value stated.**

    message Report from device {
      n     u8 = count(items)
      items list(n) { size u8 = length(data), data bytes(size), end u8 = 0x0D }
    }
    conversation "c" {
      Report items = {{data = [41]}, {data = [42]}, {data = [43]}} is [03 01 41 01 42 0D 01 43 0D]
    }

- Right: `items[0].end`, at offset 3, which is the first byte that differs. That's what it says if there
  are only two records. `data` is in place and its size is a right `01`, so it doesn't run on.
- Got: `Report.items[0].data, at offset 2, is wrong`, found `[41 01 42] = 3 bytes`.
- A byte dropped from a record's own CRC can do the same.

**3. If text with no size comes before a list, a missing checksum is blamed on an earlier field.**

    message Log from device {
      title text, nul u8 = 0, n u8 = count(ids), ids list(n) of u8, sum u8 = sum8(title..ids)
    }
    conversation "c" { Log is [4C 00 02 04 09] }

- Right: `Log.sum, at offset 5, is missing or cut short`, as it says when the values are stated. With
  `5B` added, the message passes.
- Got: `Log.nul, at offset 0, is wrong`, and the correction `00 00 00`, which drops the title and both ids.

**4. Quoted text can't hold an escaped quote, if the escape doubles it and the field uses `until`.**

    escapes { [22] as [22 22] }
    message Say from host { open u8 raw = 0x22, s text until close, close u8 raw = 0x22, end text = "\n" }
    conversation "c" { Say s = "a\"b" is [22 61 22 22 62 22 0A] }

- Right: it passes. `"a""b"` is how SCPI and CSV send that text, and a receiver that undoes the declared
  escape reads it in only one way. Without `until close`, the program builds exactly those bytes.
- Got: exit 1, `Say.s, at offset 1, is wrong: a receiver would mistake its end`. Without the hex, the
  build is refused for the same reason.

### For the owner to decide

README.md or NOTES.md admits each of these but the last. I tried them, and each could hurt a user.

- **A right example can fail, with a correction that spoils it.** Given
  `a text, k u8 = length(b), b bytes(k), c u8 = sum8(b)`, the hex `[03 41 01 42 42]` is right for
  `a = [03 41], b = [42]`. The check takes `a` as empty, and changes the checksum to `84`. Echoes don't
  help it to find a field's end either.
- **A built frame can hold its own marker, with no warning.** A `raw` length of 126 gives `7E 7E …`, and
  `line text, end text = "\r\n"` accepts `"a\r\nb"`.
- **Wrong padding passes if the value isn't stated.** `[50 55 4D 50 20 20 00 20]` is right for
  `text(8) padded with [20]`. If the padding is one byte short and a `sum8` follows, the sum is called
  missing, and the correction makes the old sum part of the name.
- **A value can't end with its pad byte.** `[01 00]` is refused in `bytes(4) padded with [00]`. And if a
  padded field echoes an unpadded `text(8)` that holds `"PUMP    "`, hex with those same eight bytes is
  called wrong. A writer who adds padding to one message at a time will meet that.
- **A padded field has no largest size.** One of 10 MB takes 340 MB to build, and `text(1 << 50)` ends
  with 102 and a stack trace that doesn't name the field.
- **10,000 items can be slow, even if their size is fixed.** Take a bare
  `names list of text(8) padded with [20]`, with its count before it and
  `k u16be = count(codes), codes list(k) of u8` after it. With 10,000 of `"pump"` and two codes, a build
  takes 17 s, and a check of the right hex 35 s. With `list(n)`, that check takes under a second.
  Bug 3's kind of message takes 15 s with 10,000 such names and its last byte missing.
- **One value that can't be worked out hides every report.** If a line without hex overflows on a value
  echoed from earlier hex, a check exits with 2, and doesn't show other conversations' wrong examples.
- **A frame's circle isn't refused until a message is declared in that frame.**
  `frame F { a u8 = b, body, b u8 = a }` alone is accepted.
