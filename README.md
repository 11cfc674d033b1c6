# wirebook

Compiles a protocol manual's sample conversations into annotated bytes. You describe the messages
and write only the values that matter. It works out the lengths, sequence numbers, echoed values,
checksums and escapes, so the examples still agree after you change one. It also checks the hex in
an existing manual, and points to the first wrong field.

To build it, run `stet build`, which writes tmp/main.

## Building examples

[examples/modbus.wire](examples/modbus.wire) declares two messages, and a conversation:

    message Registers from device {
      unit     u8 = Read.unit
      function u8 = Read.function
      size     u8 = length(data)
      data     bytes(Read.count * 2)              "Two bytes for each register"
      crc      u16le = crc16_modbus(unit..data)
    }

    conversation "Reading three registers" {
      Read unit = 17, address = 107, count = 3
      Registers data = [AE41 5652 4340]  "The device answers."
    }

`tmp/main build examples/modbus.wire` prints each message like this. Add `--format markdown` for Markdown.

    2. Registers, from device
       The device answers.

       11 03 06 AE 41 56 52 43 40 49 AD

       Offset  Bytes              Field     Value           Explanation
            0  11                 unit      17 (0x11)       echoes unit of message 1
            1  03                 function  3               echoes function of message 1
            2  06                 size      6               length of data
            3  AE 41 56 52 43 40  data      6 bytes         Two bytes for each register
            9  49 AD              crc       44361 (0xAD49)  crc16_modbus of unit to data

[REFERENCE.md](REFERENCE.md) has the whole language, and [examples/sensor.wire](examples/sensor.wire) uses most of it.
Repeated values and records are [lists](REFERENCE.md#lists), whose items each get their own rows,
lengths, echoes and checksums. A short name is [padded](REFERENCE.md#padding) to its field's size if
the layout says so, as in `name text(8) padded with [20]`.

## Checking a manual

Paste its hex into a conversation, as in `Read is [01 03 00 00 00 01 84 0A]`. Then
`tmp/main check examples/modbus.wire examples/old_manual.wire` prints:

    examples/old_manual.wire:10: Registers.size, at offset 2, is wrong
      in         message 2 of "Section 4.2"
      written    11 03 04 AE 41 56 52 43 40 49 AD
                       ^^
      found      [04] = 4
      expected   [06] = 6
                 length of data
      corrected  11 03 06 AE 41 56 52 43 40 49 AD

    Checked 4 examples: 3 right, 1 wrong.

A list that you state has the items that you state. In any other, **a check counts the items as a
receiver would, unless the message then doesn't end with the hex, and another number leaves just one
mistake.** A receiver goes by the list's count. It gives a bare list the items that leave room for the
later fields, or if no number does, just enough to use up the hex. Whole items are never written off
as extra bytes to leave just one mistake.

Hex alone can't always settle the blame, so a check follows these rules:
- Say a message ends with a constant, just after text or bytes with `until` or no size. If adding some or all of that constant makes the hex right, it's missing or cut short. The correction keeps every byte that you wrote, and adds the fewest.
- An `until` delimiter that a receiver finds is blamed only if that leaves fewer wrong fields, or if the value before it is stated.
- Of two guesses that only leave bytes over, it takes the one that leaves fewer.

Both commands exit with 1 for a wrong example, 2 for a file that's refused or can't be read, and 3 if output was lost.
A closed pipe ends them quietly with 141.

## What to watch for

Only `until` or escaping keeps a frame's marker out of a field. A `raw` length of 126 prints `7E 7E …`
in an HDLC frame, and text with no size may hold the CR LF that ends its message.

A padded value can't end with its pad byte, since a receiver would drop that byte, so `[01 00]` is
refused in a field that's `padded with [00]`. And if you don't state a padded value, a check reads a
wrong pad byte as part of it. A padded field's size has no limit of its own, so filling one that's
too large for memory ends the run with 102.

Beyond the rules above, blame is a guess. A check searches for the likeliest way to split damaged
hex, and tries fewer ways the longer the message is. With values unstated:
- A wrong length can be misplaced in just five records of 64 bytes. Even with no list, the search can miss it past about 1 KB with two counted fields, or 150 KB with one.
- A missing checksum can be blamed on an earlier length or constant.
- After text with no size, a record's mistake can be blamed on the text's terminator.
- A mistyped line ending may be kept as text, so `OK\n` is corrected to `OK\n\r\n`.
- A wrong or missing delimiter that doesn't end the message can be put in the wrong place, over some of the text, or be taken for a later one that's just like it. So declare CR LF as one field.
- Past about 1 KB, more bytes may be called extra than need be.

Even with its values stated, a record that lacks its last byte can be blamed on its data.

It gets slow when a field with no size is followed by another whose size varies, since that takes
quadratic time. If the last delimiter of such a message is missing, 4 KB takes some 3 seconds.
A bare list is such a field too. And if a field with no size comes before 10,000 records whose sizes
vary, a long value there, or a wrong length or constant anywhere, can take many minutes. Otherwise 10,000
records build and check within seconds.

## How sure you can be

The proofs begin once your files have been read, and end at each example's fields and bytes. So
reading the files is only tested, including what a name or a type such as `i24le` means, how
operators bind, and which item a value in braces belongs to. So is all printed text, including the
Value column and the wording of refusals. The proofs don't rule out a crash or an endless run.

Proved about each example:
- Each field has its declared size, and holds the value that you wrote, or what its formula gives on the finished message. That's what a [right message](src/meanings.stet) means below. A conversation can't replace a computed field.
- A list has as many items as you wrote and as its count says. Each item has all of its fields, once and in order, and its formulas use its own fields and number. `ids[i]` gives that item, or is refused.
- A length or a checksum covers exactly the declared bytes, before or after escaping. `a..b` is those two fields and all between, and a list is all of its items. The checksums' own arithmetic is only tested.
- A calculation is exact, or it's refused.
- A field's bytes, once unescaped and rid of any padding, read back as its value. A number is accepted exactly when it's in its type's range, and has that type's digits and byte order.
- A padded field has exactly its declared size before escaping, and holds its value followed by nothing but its pad byte. It takes exactly the values that fit and don't end with that byte. Lengths, checksums and checks cover the padding, while formulas and echoes get the value without it.
- Escapes that a receiver couldn't undo are refused. An escaped field never holds a reserved byte, unless the escape sequences themselves use it.
- A message is refused as circular exactly when its fields' formulas make a circle, and the refusal is about just one circle's fields. A list's field counts as one field whatever the item, so `ids = {1, ids[0] + 1}` is a circle.
- An echo has the value of the named field, item or count, in the latest earlier message that goes by its name. That echoing a whole list takes every item in order is only tested, as is refusing an echo of a later message.
- A counter stays in its range, and taking a number moves it on by one, or wraps it. Which number each message gets is only tested: that covers which messages take one, carrying on from the last, `set`, and starting afresh in each conversation.

Proved about checks and exit codes:
- Hex passes a check only if it's, byte for byte, a right message. A value that nothing states may be anything that its field can hold.
- If wirebook's decoder reads a right message back, a check never fails it, and a build that states all of its items and values never refuses it. So a built message's bytes pass a check with the same values stated. Pasting the printed hex into a file, with or without those values, is only tested.
- If a check offers a correction, that's a right message, and your hex matches it up to the field that's blamed. The bytes shown as expected are that field's in the correction, and differ from those found.
- A check or a build exits with 0 only if every example in every conversation passed. One that runs to its end exits with 1 only if an example didn't. That a bad file or command line exits with 2 isn't proved.
- A build that's refused prints no examples.

Checked on every run: each whole message is decoded again before it's printed, and is refused unless every field gives back its value, and every list has the same items.

Only tested: that LF, CR LF and CR mean the same in a file, and the three rules for blame.

Only tested, and [sometimes wrong](#what-to-watch-for):
- Where the decoder ends a field or a list. It misreads some right messages, and those are then refused or called wrong.
- Which field a check blames, and which correction it offers, if any. It has to guess how damaged hex splits into fields, so it may blame one before or after the real mistake. A correction may change values that you didn't state, so read it before you paste it.

Tests compare both commands with [a plain model](src/models.tests) of generated protocols. It has five sets of escapes (one empty, one that doubles a byte), eight checksums, binary, ASCII and BCD numbers, counted, delimited and padded fields, counted and bare lists of bytes and of records, up to two frames, and every way to name an echo. The built-in checksums are also compared with published values.
