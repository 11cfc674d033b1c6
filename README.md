# wirebook

wirebook is for people who write the manual of a serial protocol. Such a manual shows sample
conversations in hex, and they're easy to break, since changing one value changes lengths, checksums
and later messages too.

You describe the messages in a text file, and write only the values that matter. wirebook works out
the lengths, sequence numbers, echoed values, checksums and escapes, and prints each message with its
bytes explained. It can also check the hex in an existing manual, and point to the first wrong field.

## Building examples

Run `stet build` in this folder, which writes the program to tmp/main.

This is all of [examples/modbus.wire](examples/modbus.wire). It declares two messages, and then tells a
conversation. A field with `=` is worked out for you, and the conversation gives the others.

    # Modbus RTU's function 3, which reads holding registers.

    message Read from master {
      unit     u8                                 "Device address"
      function u8 = 3                             "Read holding registers"
      address  u16be                              "First register"
      count    u16be                              "Number of registers"
      crc      u16le = crc16_modbus(unit..count)
    }

    message Registers from device {
      unit     u8 = Read.unit
      function u8 = Read.function
      size     u8 = length(data)
      data     bytes(Read.count * 2)              "Two bytes for each register"
      crc      u16le = crc16_modbus(unit..data)
    }

    conversation "Reading three registers" {
      Read unit = 17, address = 107, count = 3
      Registers data = [AE41 5652 4340]  "The device answers."
    }

`tmp/main build examples/modbus.wire` prints this. Add `--format markdown` to get Markdown instead.

    Reading three registers
    =======================

    1. Read, from master

       11 03 00 6B 00 03 76 87

       Offset  Bytes  Field     Value           Explanation
            0  11     unit      17 (0x11)       Device address
            1  03     function  3               Read holding registers
            2  00 6B  address   107 (0x006B)    First register
            4  00 03  count     3               Number of registers
            6  76 87  crc       34678 (0x8776)  crc16_modbus of unit to count

    2. Registers, from device
       The device answers.

       11 03 06 AE 41 56 52 43 40 49 AD

       Offset  Bytes              Field     Value           Explanation
            0  11                 unit      17 (0x11)       echoes unit of message 1
            1  03                 function  3               echoes function of message 1
            2  06                 size      6               length of data
            3  AE 41 56 52 43 40  data      6 bytes         Two bytes for each register
            9  49 AD              crc       44361 (0xAD49)  crc16_modbus of unit to data

[REFERENCE.md](REFERENCE.md) describes the whole language, including [lists](REFERENCE.md#lists) of
values or records and [padded](REFERENCE.md#padding) names. [examples/sensor.wire](examples/sensor.wire)
is a larger example, with a frame, escapes and sequence numbers.

## Checking a manual

Paste each message's hex into a conversation, after `is`. This is
[examples/old_manual.wire](examples/old_manual.wire):

    # Hex from an existing manual, to be checked against modbus.wire. Its last reply has a mistake.

    conversation "Section 4.1" {
      Read is [01 03 00 00 00 01 84 0A]
      Registers is [01 03 02 00 0A 38 43]
    }

    conversation "Section 4.2" {
      Read address = 107 is [11 03 00 6B 00 03 76 87]
      Registers is [11 03 04 AE 41 56 52 43 40 49 AD]
    }

The files that you name are read in order, as one protocol. So
`tmp/main check examples/modbus.wire examples/old_manual.wire` prints:

    examples/old_manual.wire:10: Registers.size, at offset 2, is wrong
      in         message 2 of "Section 4.2"
      written    11 03 04 AE 41 56 52 43 40 49 AD
                       ^^
      found      [04] = 4
      expected   [06] = 6
                 length of data
      corrected  11 03 06 AE 41 56 52 43 40 49 AD

    Checked 4 examples: 3 right, 1 wrong.

Both commands exit with 1 for a wrong example, 2 for a file that's refused or can't be read, and 3 if output was lost.
A closed pipe ends them quietly with 141.

## What to watch for

A check has to guess how damaged hex splits into fields, so it can blame the wrong one, and a few
layouts are slow. [Checking](REFERENCE.md#checking) gives the rules of blame, and
[Pitfalls and limits](REFERENCE.md#pitfalls-and-limits) lists what can go wrong.

## How sure you can be

Some of what wirebook does is proved, which means that the compiler has shown it for every input. The
rest is only tested, on some inputs. `stet prove` runs the proofs, and `stet test --scripts` the tests.

The proofs begin once your files have been read, and end at each example's fields and bytes. So
reading the files is only tested, including what a name or a type such as `i24le` means, how
operators bind, and which item a value in braces belongs to. So is all printed text, including the
Value column and the wording of refusals. The proofs don't rule out a crash or an endless run.

### What is proved

These things are proved about each example:
- Each field has its declared size, and holds the value that you wrote, or what its formula gives on the finished message. That's what a [right message](src/meanings.stet) means below. A conversation can't replace a computed field.
- A list has as many items as you wrote and as its count says. Each item has all of its fields, once and in order, and its formulas use its own fields and number. `ids[i]` gives that item, or is refused.
- A length or a checksum covers exactly the declared bytes, before or after escaping. `a..b` is those two fields and all between, and a list is all of its items. The checksums' own arithmetic is only tested.
- A calculation is exact, or it's refused.
- A field's bytes, once unescaped and rid of any padding, read back as its value. A number is accepted exactly when it's in its type's range, and has that type's digits and byte order.
- A padded field has exactly its declared size before escaping, and holds its value followed by nothing but its pad byte. It takes exactly the values that fit and don't end with that byte. Lengths, checksums and checks cover the padding, while formulas and echoes get the value without it.
- Escapes that a receiver couldn't undo are refused. An escaped field never holds a reserved byte, unless the escape sequences themselves use it.
- A message is refused as circular exactly when its fields' formulas make a circle, and the refusal is about just one circle's fields. A list's field counts as one field whatever the item, so `ids = {1, ids[0] + 1}` is a circle.
- An echo has the value of the named field, item or count, in the latest earlier message that goes by its name. That echoing a whole list takes every item in order is only tested, as is refusing an echo of a later message.
- A counter stays in its range, and taking a number moves it on by one, or wraps it. Which number each message gets is only tested: that covers which messages take one, carrying on from the last, `set`, and starting afresh in each conversation.

These are proved about checks and exit codes:
- Hex passes a check only if it's, byte for byte, a right message. A value that nothing states may be anything that its field can hold.
- If wirebook's decoder reads a right message back, a check never fails it, and a build that states all of its items and values never refuses it. So a built message's bytes pass a check with the same values stated. Pasting the printed hex into a file, with or without those values, is only tested.
- If a check offers a correction, that's a right message, and your hex matches it up to the field that's blamed. The bytes shown as expected are that field's in the correction, and differ from those found.
- A check or a build exits with 0 only if every example in every conversation passed. One that runs to its end exits with 1 only if an example didn't. That a bad file or command line exits with 2 isn't proved.
- A build that's refused prints no examples.

One more rule is checked on every run. Each whole message is decoded again before it's printed, and is refused unless every field gives back its value, and every list has the same items.

### What is only tested

Besides the parts that are named above, it's only tested that LF, CR LF and CR mean the same in a file,
and that a check follows the [three rules of blame](REFERENCE.md#checking).

Two jobs are only tested, and [sometimes go wrong](REFERENCE.md#pitfalls-and-limits):
- The decoder has to find where each field or list ends. It misreads some right messages, and those are then refused or called wrong.
- A check has to choose which field to blame, and which correction to offer, if any. It has to guess how damaged hex splits into fields, so it may blame one before or after the real mistake. A correction may change values that you didn't state, so read it before you paste it.

Tests compare both commands with [a plain model](src/models.tests) of generated protocols. It has five sets of escapes (one empty, one that doubles a byte), eight checksums, binary, ASCII and BCD numbers, counted, delimited and padded fields, counted and bare lists of bytes and of records, up to two frames, and every way to name an echo. The built-in checksums are also compared with published values.
