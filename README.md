# wirebook

Compiles a protocol manual's sample conversations into annotated bytes. You describe the messages
and write only the values that matter. It works out the lengths, sequence numbers, echoed values,
checksums and escapes, so the examples still agree after you change one. It also checks the hex in
an existing manual, and points to the first wrong field.

To build it, run `stet build`, which writes tmp/main.

## Building examples

[examples/modbus.wire](examples/modbus.wire) declares two messages, and a conversation:

    message Registers from device {
      unit     u8 = Read.unit
      function u8 = Read.function
      size     u8 = length(data)
      data     bytes(Read.count * 2)              "Two bytes for each register"
      crc      u16le = crc16_modbus(unit..data)
    }

    conversation "Reading three registers" {
      Read unit = 17, address = 107, count = 3
      Registers data = [AE41 5652 4340]  "The device answers."
    }

`tmp/main build examples/modbus.wire` prints each message like this. Add `--format markdown` for Markdown.

    2. Registers, from device
       The device answers.

       11 03 06 AE 41 56 52 43 40 49 AD

       Offset  Bytes              Field     Value           Explanation
            0  11                 unit      17 (0x11)       echoes unit of message 1
            1  03                 function  3               echoes function of message 1
            2  06                 size      6               length of data
            3  AE 41 56 52 43 40  data      6 bytes         Two bytes for each register
            9  49 AD              crc       44361 (0xAD49)  crc16_modbus of unit to data

[REFERENCE.md](REFERENCE.md) has the whole language, and [examples/sensor.wire](examples/sensor.wire) uses most of it.
Repeated values and records are [lists](REFERENCE.md#lists), whose items each get their own rows,
lengths, echoes and checksums. A short name is [padded](REFERENCE.md#padding) to its field's size if
the layout says so, as in `name text(8) padded with [20]`.

## Checking a manual

Paste its hex into a conversation, as in `Read is [01 03 00 00 00 01 84 0A]`. Then
`tmp/main check examples/modbus.wire examples/old_manual.wire` prints:

    examples/old_manual.wire:10: Registers.size, at offset 2, is wrong
      in         message 2 of "Section 4.2"
      written    11 03 04 AE 41 56 52 43 40 49 AD
                       ^^
      found      [04] = 4
      expected   [06] = 6
                 length of data
      corrected  11 03 06 AE 41 56 52 43 40 49 AD

    Checked 4 examples: 3 right, 1 wrong.

Both commands exit with 1 for a wrong example, 2 for a file that's refused or can't be read, and 3 if output was lost.
A closed pipe ends them quietly with 141.

## What to watch for

A check has to guess how damaged hex splits into fields, so it can blame the wrong one, and a few
layouts are slow. [Checking](REFERENCE.md#checking) gives the rules of blame, and
[Pitfalls and limits](REFERENCE.md#pitfalls-and-limits) lists what can go wrong.

## How sure you can be

The proofs begin once your files have been read, and end at each example's fields and bytes. So
reading the files is only tested, including what a name or a type such as `i24le` means, how
operators bind, and which item a value in braces belongs to. So is all printed text, including the
Value column and the wording of refusals. The proofs don't rule out a crash or an endless run.

Proved about each example:
- Each field has its declared size, and holds the value that you wrote, or what its formula gives on the finished message. That's what a [right message](src/meanings.stet) means below. A conversation can't replace a computed field.
- A list has as many items as you wrote and as its count says. Each item has all of its fields, once and in order, and its formulas use its own fields and number. `ids[i]` gives that item, or is refused.
- A length or a checksum covers exactly the declared bytes, before or after escaping. `a..b` is those two fields and all between, and a list is all of its items. The checksums' own arithmetic is only tested.
- A calculation is exact, or it's refused.
- A field's bytes, once unescaped and rid of any padding, read back as its value. A number is accepted exactly when it's in its type's range, and has that type's digits and byte order.
- A padded field has exactly its declared size before escaping, and holds its value followed by nothing but its pad byte. It takes exactly the values that fit and don't end with that byte. Lengths, checksums and checks cover the padding, while formulas and echoes get the value without it.
- Escapes that a receiver couldn't undo are refused. An escaped field never holds a reserved byte, unless the escape sequences themselves use it.
- A message is refused as circular exactly when its fields' formulas make a circle, and the refusal is about just one circle's fields. A list's field counts as one field whatever the item, so `ids = {1, ids[0] + 1}` is a circle.
- An echo has the value of the named field, item or count, in the latest earlier message that goes by its name. That echoing a whole list takes every item in order is only tested, as is refusing an echo of a later message.
- A counter stays in its range, and taking a number moves it on by one, or wraps it. Which number each message gets is only tested: that covers which messages take one, carrying on from the last, `set`, and starting afresh in each conversation.

Proved about checks and exit codes:
- Hex passes a check only if it's, byte for byte, a right message. A value that nothing states may be anything that its field can hold.
- If wirebook's decoder reads a right message back, a check never fails it, and a build that states all of its items and values never refuses it. So a built message's bytes pass a check with the same values stated. Pasting the printed hex into a file, with or without those values, is only tested.
- If a check offers a correction, that's a right message, and your hex matches it up to the field that's blamed. The bytes shown as expected are that field's in the correction, and differ from those found.
- A check or a build exits with 0 only if every example in every conversation passed. One that runs to its end exits with 1 only if an example didn't. That a bad file or command line exits with 2 isn't proved.
- A build that's refused prints no examples.

Checked on every run: each whole message is decoded again before it's printed, and is refused unless every field gives back its value, and every list has the same items.

Only tested: that LF, CR LF and CR mean the same in a file, and the three rules for blame.

Only tested, and [sometimes wrong](REFERENCE.md#pitfalls-and-limits):
- Where the decoder ends a field or a list. It misreads some right messages, and those are then refused or called wrong.
- Which field a check blames, and which correction it offers, if any. It has to guess how damaged hex splits into fields, so it may blame one before or after the real mistake. A correction may change values that you didn't state, so read it before you paste it.

Tests compare both commands with [a plain model](src/models.tests) of generated protocols. It has five sets of escapes (one empty, one that doubles a byte), eight checksums, binary, ASCII and BCD numbers, counted, delimited and padded fields, counted and bare lists of bytes and of records, up to two frames, and every way to name an echo. The built-in checksums are also compared with published values.
