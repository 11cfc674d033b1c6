# Reviews

## 2027-01-08, of da2c0ec

I compared 6,000 generated protocols with an encoder of my own. They mixed escapes, padding, lists,
lengths and CRCs. Each built message was checked with and without its values, both intact and with
bytes changed, dropped, added or cut off. I also ran 80,000 odd layouts and formulas (most are
refused), ten kinds of message with 10,000 records, and the gaps that README.md and NOTES.md name.

No build printed a wrong byte, no damaged hex passed with its values stated, and nothing panicked.
I found four bugs. In the first three, wrong hex does fail, but the report names a field that's right.

### Bugs

**1. A wrong length in a list of five records is blamed on a byte of text, which the correction spoils.**

    message Log from device {
      n     u8 = count(items)
      items list(n) { size u8 = length(data), data text(size) }
      crc   u16be = crc16_xmodem(n..items)
    }

Check `Log is [HEX]`, where HEX is five records of 64 `A`s, with the first size written in decimal:

    python3 -c "print('05 64', '41'*64, ('40' + '41'*64)*4, 'F9 AD')"

- Right: `items[0].size`, at offset 1, by rule 5 of NOTES.md. With `40` there, the message passes.
  README.md only warns of this past about 1 KB or 40 records, and this has 328 bytes.
- Got: `Log.items[1].size, at offset 102, is wrong`, found `[41]`, expected `[19]`. That byte is in the
  middle of the second record's text. The correction keeps the wrong `64`, and rewrites text and the CRC.
- With random data and that slip in one record, the blame was wrong in 11 of 40 tries for 5 records of
  64 bytes, 23 of 40 for 12 of 32 bytes, and 20 of 40 for 20 of 20 bytes. Stating the items avoids it.

**2. A record that lacks its last byte is blamed on its data, even with every value stated.**

    message Report from device {
      n     u8 = count(items)
      items list(n) { size u8 = length(data), data bytes(size), end u8 = 0x0D }
    }
    conversation "c" {
      Report items = {{data = [41]}, {data = [42]}, {data = [43]}} is [03 01 41 01 42 0D 01 43 0D]
    }

- Right: `items[0].end`, at offset 3, which is the first byte that differs. That's what it says if there
  are only two records. `data` is in place and its size is a right `01`, so it doesn't run on.
- Got: `Report.items[0].data, at offset 2, is wrong`, found `[41 01 42] = 3 bytes`.
- A byte dropped from a record's own CRC can do the same.

**3. If text with no size comes before a list, a missing checksum is blamed on an earlier field.**

    message Log from device {
      title text, nul u8 = 0, n u8 = count(ids), ids list(n) of u8, sum u8 = sum8(title..ids)
    }
    conversation "c" { Log is [4C 00 02 04 09] }

- Right: `Log.sum, at offset 5, is missing or cut short`, as it says when the values are stated. With
  `5B` added, the message passes.
- Got: `Log.nul, at offset 0, is wrong`, and the correction `00 00 00`, which drops the title and both ids.

**4. Quoted text can't hold an escaped quote, if the escape doubles it and the field uses `until`.**

    escapes { [22] as [22 22] }
    message Say from host { open u8 raw = 0x22, s text until close, close u8 raw = 0x22, end text = "\n" }
    conversation "c" { Say s = "a\"b" is [22 61 22 22 62 22 0A] }

- Right: it passes. `"a""b"` is how SCPI and CSV send that text, and a receiver that undoes the declared
  escape reads it in only one way. Without `until close`, the program builds exactly those bytes.
- Got: exit 1, `Say.s, at offset 1, is wrong: a receiver would mistake its end`. Without the hex, the
  build is refused for the same reason.

### For the owner to decide

README.md or NOTES.md admits each of these but the last. I tried them, and each could hurt a user.

- **A right example can fail, with a correction that spoils it.** Given
  `a text, k u8 = length(b), b bytes(k), c u8 = sum8(b)`, the hex `[03 41 01 42 42]` is right for
  `a = [03 41], b = [42]`. The check takes `a` as empty, and changes the checksum to `84`. Echoes don't
  help it to find a field's end either.
- **A built frame can hold its own marker, with no warning.** A `raw` length of 126 gives `7E 7E …`, and
  `line text, end text = "\r\n"` accepts `"a\r\nb"`.
- **Wrong padding passes if the value isn't stated.** `[50 55 4D 50 20 20 00 20]` is right for
  `text(8) padded with [20]`. If the padding is one byte short and a `sum8` follows, the sum is called
  missing, and the correction makes the old sum part of the name.
- **A value can't end with its pad byte.** `[01 00]` is refused in `bytes(4) padded with [00]`. And if a
  padded field echoes an unpadded `text(8)` that holds `"PUMP    "`, hex with those same eight bytes is
  called wrong. A writer who adds padding to one message at a time will meet that.
- **A padded field has no largest size.** One of 10 MB takes 340 MB to build, and `text(1 << 50)` ends
  with 102 and a stack trace that doesn't name the field.
- **10,000 items can be slow, even if their size is fixed.** Take a bare
  `names list of text(8) padded with [20]`, with its count before it and
  `k u16be = count(codes), codes list(k) of u8` after it. With 10,000 of `"pump"` and two codes, a build
  takes 17 s, and a check of the right hex 35 s. With `list(n)`, that check takes under a second.
  Bug 3's kind of message takes 15 s with 10,000 such names and its last byte missing.
- **One value that can't be worked out hides every report.** If a line without hex overflows on a value
  echoed from earlier hex, a check exits with 2, and doesn't show other conversations' wrong examples.
- **A frame's circle isn't refused until a message is declared in that frame.**
  `frame F { a u8 = b, body, b u8 = a }` alone is accepted.

## 2027-01-08, of d7b9369

A second review of the same code, which looked where the first didn't:

- Text protocols and writers' slips. I checked 89,000 messages in 14 layouts, most modeled on real
  protocols such as NMEA, AT commands, PPP and M-Bus. Up to two fields were left out, swapped, stale,
  unescaped or off by one. With every value stated, the blame was always right.
- Parts that are only tested, against models of my own: 3,000 files of counters, `set`, labels and
  echoes, 2,000 declared CRCs of every width, and 3,000 formulas for how operators bind. All agreed.
- Files and output: 30,000 mistyped files (most are refused), encodings, line endings, links, pipes, a
  file given twice, a full disk, 40,000 messages and 5,000 fields. Nothing panicked or took over 10 s.

I found five bugs. The first three need the values to be left unstated, as when hex is just pasted.

### Bugs

**1. If a text line's ending is short, right text is blamed, and the correction deletes some of it.**

    message Set from host { line text until end, end text = "\r\n" }
    conversation "c" { Set is [42 41 55 44 3D 39 36 30 30 0D] }  # BAUD=9600\r

- Right: `Set.end, at offset 9, is missing or cut short`, corrected by adding `0A`. That's what it says
  when `line` is stated. Every byte that's there is right.
- Got: `Set.end, at offset 8, is wrong`, found `"0\r"`. The correction is `BAUD=960\r\n`.
- With no line ending, as manuals often print a command, the correction is `BAUD=96\r\n`.
- With examples/nmea.wire, `$GPHDT,274.07,T*3\r\n` only lacks its checksum's leading zero, so `checksum`,
  at offset 16, is the first wrong field (rule 5 of NOTES.md). Got: `Sentence.star, at offset 14, is wrong`,
  found `"T"`, though the `*` is there. The correction drops the `T`, and has a valid new checksum. The line is
  `Sentence is [24 47 50 48 44 54 2C 32 37 34 2E 30 37 2C 54 2A 33 0D 0A]`.

**2. A wrong or missing second comma is blamed on the first, at the start of a right value.**

    message Uart from host {
      baud text until c1, c1 text = ",", bits text until c2, c2 text = ","
      stop text until end, end text = "\r\n"
    }
    conversation "c" { Uart is [39 36 30 30 2C 38 3B 31 0D 0A] }  # 9600,8;1\r\n

- Right: `Uart.c2`, by rule 5. A receiver finds `c1` at offset 4, and nothing is wrong up to there.
- Got: `Uart.c1, at offset 0, is wrong`, found `"9"`. The correction is `,600,8;1\r\n`, which keeps the typo.
- It blamed `c1` in all 360 tries with a wrong or missing `c2`.

**3. A missing checksum is blamed on a right length, even one that's sent twice.**

    message Long from meter {
      s u8 = 0x68, n u8 = length(data), n2 u8 = n, s2 u8 = 0x68
      data bytes(n), sum u8 = sum8(data), stop u8 = 0x16
    }
    conversation "c" { Long is [68 03 03 68 53 FE 50 16] }

- Right: `Long.sum`, at offset 7, by rule 5. With `A1` put in there, this M-Bus frame passes.
- Got: `Long.n, at offset 1, is wrong`. The correction, `68 02 02 68 53 FE 51 16`, changes three fields
  where one would do, and loses a byte of data. It blamed the length in 108 of 120 such frames.

**4. A right message is refused if its length's formula also uses a field.**

    message Dump from device {
      width u8, n u8 = length(data) / width, data bytes, unit text until nul, nul u8 = 0
    }
    conversation "c" { Dump width = 2, data = [01 02 03 04], unit = "V" }

- Right: it builds `02 02 01 02 03 04 56 00`, as it does with `/ 2` for `/ width`. NOTES.md says that a
  field with no size is read with the computed lengths right, and only four bytes make `n` right.
- Got: exit 2, `Dump.data wouldn't decode to its value, since a receiver would mistake its end`. A check
  of that hex fails too, and if the values aren't stated, it "corrects" `n` to `00`.

**5. A file with only CR between its lines is skipped without a word, if it begins with a comment.**
Such files are rare, but here a wrong example gets exit 0.

    tr '\n' '\r' < examples/old_manual.wire > cr.wire
    echo 'conversation "ok" { Read is [01 03 00 00 00 01 84 0A] }' > ok.wire
    tmp/main check examples/modbus.wire ok.wire cr.wire

- Right: exit 1 for the wrong `Registers.size`, or a refusal of the file, as it gets without its comment.
- Got: exit 0, `Checked 1 example: 1 right, 0 wrong.` A build exits with 0 too, and leaves out that file's conversations.

### For the owner to decide

These follow from REFERENCE.md, but each gives a writer the wrong bytes or verdict with no warning.

- **A forgotten `=` or `+` turns text into prose.** `magic text(2) "OK"` passes the hex for `NO`, and
  `M s = "AT" "+RST"` builds only `41 54`, with `+RST` as its note.
- **A frame's field named `index` replaces the item's number in every message's records.** With
  `index u8 = 7` in the frame, `r list(2) { i u8 = index }` builds `07 07`, and not `00 01`.
- **Two uses of a counter in one message get the same number.** `{next(c), next(c)}` builds `01 01`.
