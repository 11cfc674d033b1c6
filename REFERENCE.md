# Describing a protocol

A run's files are read in order, as one protocol. Declare each thing before it's used, though an
echo may name any message. `#` begins a comment. Inside braces, put each item on its own line or
separate them with commas. A line ends with LF, CR LF or CR, so in quoted text, write `\r` for a CR.

## Messages

    message NAME from SENDER [in FRAME] {
      FIELD TYPE [padded with BYTE] [raw] [as VALUES] [= FORMULA | default FORMULA] ["description"]
    }

A field with `=` is always computed. One with `default` is computed unless the conversation gives
it a value. Any other field needs a value from the conversation. A `raw` field isn't escaped.

| Type | What it holds |
|-|-|
| `u8`, `i8` | One byte, unsigned or two's complement |
| `u16be`, `i24le`, … `u64le` | Two to eight bytes, big-endian or little-endian |
| `hex1` … `hex16` | So many ASCII hex digits, in capitals |
| `dec1` … `dec20` | So many ASCII decimal digits |
| `bcd2`, `bcd4`, … `bcd20` | So many decimal digits, two to a byte |
| `bytes(4)` | A fixed number of bytes, counted before escaping |
| `bytes(4) padded with [00]` | Up to so many bytes, filled out as under [Padding](#padding) |
| `bytes(count * 2)`, `bytes(size after escaping)` | As many bytes as earlier fields or messages say |
| `bytes until end` | Bytes up to the next field, which has to be a constant |
| `bytes` | All that the other fields leave. A message may have one of these, not counting constants |
| `text`, with any of those sizes | The same as `bytes`, but shown in quotes |
| `list(n) of u8`, `list { … }` | Repeated values or records, as under [Lists](#lists) |

A `raw` delimiter of one byte doesn't end a field where it begins one of that field's escape
sequences. So with `[22] as [22 22]`, text that runs `until` a raw quote may hold doubled quotes, and
a message whose closing quote is followed by another quote is refused.

## Padding

    message Rename from host { name text(8) padded with [20] }

`padded with` and one byte, in brackets or quotes, may follow `text(N)` or `bytes(N)` of fixed size,
before any `raw`. That goes for frames, records and a list's plain items too.

A shorter value is filled out on the right, and a longer one is refused. So is a value that ends
with the pad byte, such as `"PUMP "` here, since it would decode to `"PUMP"`. If your data can end
with any byte, leave its field unpadded.

The padding is among the field's bytes: it's escaped like the others, and lengths and checksums
cover it. It's no part of the value, so the Value column, a check's report, formulas and echoes all
give `"PUMP"`, and a check that reads the value from hex drops the pad bytes at its end. Where there
is padding, the explanation says `padded with 20`, after any formula and before any escapes.

## Formulas

| Formula | Its value |
|-|-|
| `126`, `0x7E`, `0b1010` | A number |
| `[7E 01]`, `[7E01]`, `[0x7E, 0x01]` | Bytes, which may run over several lines |
| `"OK\r\n"` | UTF-8 text, with `\r`, `\n`, `\t`, `\"`, `\\` and `\x1B` |
| `count` | Another field of this message |
| `Read.count` | A field of the latest earlier message with that type, frame, sender or label |
| `previous.count` | A field of the message just before this one |
| `count(ids)`, `count(Query.ids)` | How many items a list has |
| `ids[0]`, `Report.params[n - 1].size` | An item of a list, or a field of one |
| `index` | In a record, the item's number |
| `next(requests)` | A counter's next number |
| `length(FIELDS)` | How many bytes those fields have |
| `crc16_modbus(FIELDS)` | A checksum of those fields' bytes |

FIELDS is a list of fields and ranges, such as `address, command..data`. A range includes both
ends. The list may end with `before escaping`, which is the default, or `after escaping`.

Numbers combine with `+ - * / % & | ^ ~ << >>` and parentheses, which bind as in C. `+` also joins
bytes and text. Nothing is rounded or wrapped for you: `/` is refused if it leaves a remainder, and
so is a value that doesn't fit its field. To keep a low byte, write `~sum8(data) & 0xFF`.

The built-in checksums are `sum8`, `sum16`, `lrc8` (which brings the sum to zero), `xor8`,
`fletcher16`, `crc8_smbus`, `crc8_maxim`, `crc16_arc`, `crc16_modbus`, `crc16_xmodem`,
`crc16_ccitt_false`, `crc16_kermit`, `crc16_x25` and `crc32`.

A length may cover itself and a checksum of it, since their sizes are known. After escaping those
sizes depend on the values, so that's a circle, and is refused unless those fields are `raw`.

## Lists

    message Query from host { n u8 = count(ids), ids list(n) of u8 }
    message Report from device {
      params list(Query.n) {
        id   u8 = Query.ids[index]
        size u8 = length(data)
        data bytes(size)
      } "One for each id"
    }
    conversation "Parameters" {
      Query ids = {4, 9}
      Report params = {{data = [0102]}, {data = []}}
    }

**Layouts.** A message or a frame may have lists. `list(FORMULA)` has that many items, and its
formula may use what `bytes(FORMULA)` may. A bare `list` takes what the other fields leave, as the
message's one field with no size, unless its layout writes out its items, as in `= {1, 0}`.

After `of` comes a type of fixed size, with any padding, `raw` or `as`. Braces hold a record, whose
fields are declared like a message's. A record can't hold a list, `next`, or a field with no size,
constants aside.

**Values.** Items go in braces, `{}` is empty, and each value is a formula. A wrong number of items
is refused. A record's `=` and `default` work in each item as in a message. A list of plain values
may itself have `=` or `default`, and may take all of another, as in `= Query.ids` or `= ids`.

**Formulas.** Items are numbered from 0, and picking one that isn't there is refused. Inside a
record, a name means the item's own field, else the message's, else, for `index`, the item's number.
A range can't cross a record's edge, though `sum8(unit, id..data)` may have one on each side. A
length or a checksum over a list covers all its items, each field escaped or raw as declared.

In judging circles, a record's field is one field whatever the item, and so are a list's plain
values. So one item's `id` can't be worked out from another's.

**Output.** Each plain item and each record's field has a row, named like `ids[0]` or
`params[1].size`. The list's description is on its first row. An empty list has one row, which
says `no items`.

## Other declarations

    # Each reserved byte is sent as two. Declare these before the first message.
    escapes { [7E] as [7D 5E], [7D] as [7D 5D] }

    # It moves once for each message that uses it, and after 255 comes 1.
    counter requests from 1 to 255

    # Any CRC of up to 64 bits. Only width and poly are required: the rest are 0 or false.
    crc dnp { width = 16, poly = 0x3D65, init = 0, refin = true, refout = true, xorout = 0xFFFF }

    # A field that's declared `as Status` may be given `busy`, and is shown with that name.
    values Status { ok = 0, busy = 1 }

    # The fields of a message that's `in Packet` go where it says `body`.
    frame Packet {
      size     u8 = length(body)
      sequence u8 default next(requests)
      body
      check    u16le = dnp(size..body)
    }

    message Poll from host in Packet { channel u8 }

    # A line without a type sets one of the frame's fields.
    message Answer from device in Packet { sequence = Poll.sequence, status u8 as Status }

## Conversations

    conversation "Trying again" {
      set requests = 254
      first: Poll channel = 1
      Answer status = busy
      Poll channel = 1, sequence = first.sequence  "A retry keeps its number."
    }

Each message is `[LABEL:] MESSAGE [FIELD = FORMULA, ...] [is HEX] ["note"]`. A comma after a value
always leads to another value, which may be on the next line. Every conversation starts with fresh
counters, and `set` chooses a counter's next number.

With `is [01 03]`, the message is checked against that hex, and any value that neither the line
nor the layout gives is read from it, be it a whole list or a value that a stated item leaves out.
State the values that the manual's prose mentions: a typo in
one that you leave out can only show up as a wrong checksum or echo. `build` checks such messages
too, and annotates them if they're right.

## Checking

A list that you state has the items that you state. In any other, **a check counts the items as a
receiver would, unless the message then doesn't end with the hex, and another number leaves just one
mistake.** A receiver goes by the list's count. It gives a bare list the items that leave room for the
later fields, or if no number does, just enough to use up the hex. Whole items are never written off
as extra bytes to leave just one mistake.

Hex alone can't always settle the blame, so a check follows these rules:
- Say a message ends with a constant, just after text or bytes with `until` or no size. If adding some or all of that constant makes the hex right, it's missing or cut short. The correction keeps every byte that you wrote, and adds the fewest.
- An `until` delimiter that a receiver finds is blamed only if that leaves fewer wrong fields, or if the value before it is stated.
- Of two guesses that only leave bytes over, it takes the one that leaves fewer.

## Pitfalls and limits

### Slips that get no warning

- A forgotten `=` or `+` turns text into a description or a note. `magic text(2) "OK"` passes the hex for `NO`, and `M s = "AT" "+RST"` sends only `AT`.
- A field named `index` replaces the item's number in the message's records, even if it's the frame's. With `index u8 = 7` in the frame, `r list(2) { i u8 = index }` builds `07 07`, and not `00 01`.
- Two uses of a counter in one message get the same number, so `{next(c), next(c)}` builds `01 01`.
- A circle among a frame's fields isn't refused until a message is declared in that frame.

### One refusal hides every report

A value that can't be worked out on a line without hex is a refused file, even if it was echoed from
earlier hex. A check then exits with 2, and reports none of the wrong examples in any conversation.

### A field with no size

Such a field is read as the shortest that suits the later fields' sizes, constants and lengths.
Checksums and echoed values don't help to find its end, so a right example can fail, and its correction
can spoil it. Given `a text, k u8 = length(b), b bytes(k), c u8 = sum8(b)`, the hex `[03 41 01 42 42]`
is right for `a = [03 41], b = [42]`, but a check takes `a` as empty, and changes the checksum to `84`.

### What a frame or a padded field can hold

Only `until` or escaping keeps a frame's marker out of a field. A `raw` length of 126 prints `7E 7E …`
in an HDLC frame, and text with no size may hold the CR LF that ends its message.

A padded value can't end with its pad byte, since a receiver would drop that byte, so `[01 00]` is
refused in a field that's `padded with [00]`. That goes for echoes too. If a padded field echoes an
unpadded one that holds `"PUMP    "`, hex with those same eight bytes is called wrong, so add padding
to both at once.

If you don't state a padded value, a check reads a wrong pad byte as part of it. And if the padding is
a byte short, the next byte is read into the value, so a checksum after it is called missing.

A padded field's size has no limit of its own. One of 10 MB takes some 340 MB to build, and one that's
too large for memory ends the run with 102, and a stack trace that doesn't name the field.

### Blame

Beyond the rules under [Checking](#checking), blame is a guess. A check searches for the likeliest way
to split damaged hex, and tries fewer ways the longer the message is. With values unstated:
- A wrong length can be misplaced in just five records of 64 bytes. Even with no list, the search can miss it past about 1 KB with two counted fields, or 150 KB with one. The correction may then rewrite right text.
- A missing checksum can be blamed on an earlier length or constant, even a length that's sent twice. The correction may then drop some of the data.
- After text with no size, a record's mistake can be blamed on the text's terminator.
- A mistyped line ending may be kept as text, so `OK\n` is corrected to `OK\n\r\n`.
- A wrong or missing delimiter that doesn't end the message can be put in the wrong place, over some of the text, or be taken for a later one that's just like it. So declare CR LF as one field.
- Past about 1 KB, more bytes may be called extra than need be.

Even with its values stated, a record that lacks its last byte can be blamed on its data.

### Speed

A run gets slow when a field with no size is followed by another whose size varies, since that takes
quadratic time. If the last delimiter of such a message is missing, 4 KB takes some 3 seconds.
A bare list is such a field too. And if a field with no size comes before 10,000 records whose sizes
vary, a long value there, or a wrong length or constant anywhere, can take many minutes.

Items of fixed size can be slow too. A bare list of 10,000 names before a counted list can take a
minute or two to build or check, where `list(n)` takes under a second. If 10,000 such names follow
text with no size, and the hex lacks its last byte, a check takes up to half a minute. Otherwise 10,000
records build and check within seconds.
