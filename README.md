# wirebook

Compiles a protocol manual's sample conversations into annotated bytes. You describe the messages
and write only the values that matter. It works out the lengths, sequence numbers, echoed values,
checksums and escapes, so the examples still agree after you change one. It also checks the hex in
an existing manual, and points to the first wrong field.

To build it, run `stet build`, which writes tmp/main.

## Building examples

[examples/modbus.wire](examples/modbus.wire) declares two messages, and a conversation:

    message Registers from device {
      unit     u8 = Read.unit
      function u8 = Read.function
      size     u8 = length(data)
      data     bytes(Read.count * 2)              "Two bytes for each register"
      crc      u16le = crc16_modbus(unit..data)
    }

    conversation "Reading three registers" {
      Read unit = 17, address = 107, count = 3
      Registers data = [AE41 5652 4340]  "The device answers."
    }

`tmp/main build examples/modbus.wire` prints each message like this. Add `--format markdown` for Markdown.

    2. Registers, from device
       The device answers.

       11 03 06 AE 41 56 52 43 40 49 AD

       Offset  Bytes              Field     Value           Explanation
            0  11                 unit      17 (0x11)       echoes unit of message 1
            1  03                 function  3               echoes function of message 1
            2  06                 size      6               length of data
            3  AE 41 56 52 43 40  data      6 bytes         Two bytes for each register
            9  49 AD              crc       44361 (0xAD49)  crc16_modbus of unit to data

[REFERENCE.md](REFERENCE.md) has the whole language, and [examples/sensor.wire](examples/sensor.wire) uses most of it.

## Checking a manual

Paste its hex into a conversation, as in `Read is [01 03 00 00 00 01 84 0A]`. Then
`tmp/main check examples/modbus.wire examples/old_manual.wire` prints:

    examples/old_manual.wire:10: Registers.size, at offset 2, is wrong
      in         message 2 of "Section 4.2"
      written    11 03 04 AE 41 56 52 43 40 49 AD
                       ^^
      found      [04] = 4
      expected   [06] = 6
                 length of data
      corrected  11 03 06 AE 41 56 52 43 40 49 AD

    Checked 4 examples: 3 right, 1 wrong.

Both commands exit with 1 for a wrong example, 2 for a file that's refused or can't be read, and 3 if output was lost.

## How sure you can be

Proved:
- A field's bytes, once unescaped, read back as its value. A number can be encoded exactly when it's in its type's range. Working out that range is only tested.
- Escapes that a receiver couldn't undo are refused. An escaped field never holds a reserved byte, unless the escape sequences themselves use it.
- Given the fields that it covers, a length counts and a checksum is given exactly their bytes, before or after escaping. Turning `a..b` into those fields is only tested.
- Every accepted message has an order in which each field comes after those that it needs, so none is circular. Finding what a field needs, and naming a circle's fields, are only tested.
- An echo comes from an earlier message. That it's the latest one with that name is only tested.
- A counter stays in its range.
- Hex passes a check only if it's, byte for byte, the message that was rebuilt from it. Once it's split into fields, the field that's picked is wrong and all before it are right. Choosing the split of a damaged message is a best guess, and is only tested.
- A build that's refused prints no examples.

Checked on every run: each whole message is decoded again before it's printed, and is refused unless every field gives back its value.

Only tested: reading the files, arithmetic, the checksums (against published values), the printed text, and whole conversations (against a plain model).
