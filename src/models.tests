// A plain model of a family of protocols, which shares no code with the program. Its bytes come
// from a small alphabet, so that escapes and delimiters are common.

pub table Stuffing | rules: Str                         | start: [u8]                              | end: [u8] {
  unescaped        | ""                                 | [':']                                    | [0x0D, 0x0A]
  hdlc             | "[7E] as [7D 5E], [7D] as [7D 5D]" | [0x7E]                                   | [0x7E]
  slip             | "[C0] as [DB DC], [DB] as [DB DD]" | [0xC0]                                   | [0xC0]
  doubling         | "[10] as [10 10]"                  | [0x10, 0x02]                             | [0x10, 0x03]
  two_leads        | "[00] as [10 30], [30] as [7D 03], [10] as [10 10], [7D] as [7D 10]" | [0x02] | [0x00]
}

fn Stuffing.stuffed(self, bytes: [u8]) -> List<u8> {
  var out = List<u8>()
  for byte in bytes {
    match (self, byte) {
      (:hdlc, 0x7D | 0x7E) => out.extend([0x7D, byte ^ 0x20])
      (:slip, 0xC0) => out.extend([0xDB, 0xDC])
      (:slip, 0xDB) => out.extend([0xDB, 0xDD])
      (:doubling | :two_leads, 0x10) => out.extend([0x10, 0x10])
      (:two_leads, 0x00) => out.extend([0x10, 0x30])
      (:two_leads, 0x30) => out.extend([0x7D, 0x03])
      (:two_leads, 0x7D) => out.extend([0x7D, 0x10])
      else => out.push(byte)
    }
  }

  out
}

// A position in the alphabet of the bytes that matter to a stuffing.
pub type Letter = Int where 0 <= it < 7

pub fn Stuffing.byte(self, letter: Letter) -> u8 {
  alphabet: [u8; 7] = match self {
    :unescaped => [0x00, 0x01, ',', ':', 0x0D, 0x0A, '0']
    :hdlc => [0x00, 0x01, ',', 0x7E, 0x7D, 0x5E, 0x5D]
    :slip => [0x00, 0x01, ',', 0xC0, 0xDB, 0xDC, 0xDD]
    :doubling => [0x00, 0x01, ',', 0x10, 0x10, 0x02, 0x03]
    :two_leads => [0x00, 0x01, ',', 0x10, 0x30, 0x7D, 0x03]
  }

  alphabet[letter]
}

pub type Numeral = u16be | u16le | i24le | hex4 | dec5 | bcd6

fn Numeral.bytes(self, number: Int) -> List<u8> {
  match self {
    :u16be => [u8(number / 256), u8(number % 256)]
    :u16le => [u8(number % 256), u8(number / 256)]
    :i24le => [u8(number % 256), u8(number / 256), 0]
    :hex4 => number.hex(4).upper_ascii().into_bytes()
    :dec5 => number.zero_pad(5).into_bytes()
    :bcd6 => number.zero_pad(6).bytes.chunks(2).map(pair => (pair[0] - '0') * 16 + (pair[1] - '0'))
  }
}

pub type Check = sum8 | sum16 | lrc8 | xor8 | fletcher16 | crc16_modbus | crc16_xmodem | crc16_dnp

fn Check.of(self, bytes: [u8]) -> Int {
  total = bytes.sum(byte => Int(byte))
  var state = 0
  match self {
    :sum8 => state = total % 256
    :sum16 => state = total % 65536
    :lrc8 => state = (-total).floor_mod(256)
    :xor8 => for byte in bytes { state ^= Int(byte) }
    :fletcher16 => {
      for at, byte in bytes { state += (bytes.size - at) * byte }
      state = state % 255 * 256 + total % 255
    }
    :crc16_modbus => state = reflected_crc(bytes, 0xA001, 0xFFFF)
    :crc16_dnp => state = reflected_crc(bytes, 0xA6BC, 0) ^ 0xFFFF
    :crc16_xmodem => for byte in bytes {
      state ^= Int(byte) << 8
      for _ in 0..8 {
        state = if state >= 0x8000 { (state * 2) ^ 0x11021 } else { state * 2 }
      }
    }
  }

  state
}

fn reflected_crc(bytes: [u8], poly: Int, init: Int) -> Int {
  var crc = init
  for byte in bytes {
    crc ^= Int(byte)
    for _ in 0..8 {
      crc = if crc % 2 == 1 { (crc / 2) ^ poly } else { crc / 2 }
    }
  }

  crc
}

// How a receiver finds the end of the data. The marker is a raw copy of the message's last field.
pub type Ending = rest | counted | comma | marker | padded(Padding) | list(Listing)

pub data Padding { pad: Letter, size: Width }
pub type Width = Int where 0 <= it <= 20

// Returns as much of the data as a padded field can give back.
fn Padding.fit(self, data: [u8], stuffing: Stuffing) -> List<u8> {
  kept = data.first_items(@size)
  last = kept.find_last_where(byte => byte != stuffing.byte(@pad)) else return []
  kept[..last + 1]
}

// As a list, the data has an item for each byte, or a record for each run that a comma ends.
pub data Listing { is_counted: Bool, has_records: Bool }

fn runs_of(data: [u8]) -> List<List<u8>> {
  var runs = List<List<u8>>()
  for at, byte in data {
    if at == 0 or data[at - 1] == ',' { runs.push([]) }
    if byte != ',' { runs[runs.size - 1].push(byte) }
  }

  runs
}

fn Listing.declare(self, shape: Shape) -> Text {
  head = if @is_counted { "n u8 = count(data), data list(n)" } else { "data list" }
  if not @has_records { return "{head} of u8" }

  """
    {head} \{
      id u8 = seq + index
      size u8 = length(run {stage(shape.is_length_after)})
      run bytes(size {stage(shape.is_length_after)})
      check {shape.header.name} = {shape.check.name}(id..run {stage(shape.is_check_after)})
    }
    """
}

fn Ending.value(self, data: [u8]) -> Text {
  :list(listing) = self else return "[{hex(data)}]"
  items = if listing.has_records {
    runs_of(data).map(run => "\{run = [{hex(run)}]}")
  } else {
    data.map(byte => "{byte}")
  }

  "\{{items.join(", ")}}"
}

// How one side's messages are laid out.
pub data Shape {
  is_framed: Bool,
  header: Numeral,
  amount: Numeral,
  ending: Ending,
  check: Check,
  is_check_first: Bool,
  is_length_after: Bool,
  is_check_after: Bool,
}

pub data Dialect { stuffing: Stuffing, shapes: [Shape; 2] }

pub table Side | message: Str | frame: Str | sequence: Str {
  host         | "Ask"        | "Request"  | "next(n)"
  device       | "Tell"       | "Reply"    | "Ask.seq"
}

fn stage(is_after: Bool) -> Str {
  if is_after { "after escaping" } else { "before escaping" }
}

pub fn hex(bytes: [u8]) -> Text { bytes.map(byte => byte.hex(2)).join(" ").upper_ascii() }

pub fn Dialect.source(self, lines: [Text]) -> Text {
  """
    escapes \{ {@stuffing.rules} }
    counter n from 0x7C to 0x7F
    crc crc16_dnp \{ width = 16, poly = 0x3D65, refin = true, refout = true, xorout = 0xFFFF }
    {@declare(:host)}
    {@declare(:device)}
    conversation "T" \{ {lines.join("\n")} }
    """
}

fn Dialect.declare(self, side: Side) -> Text {
  shape = @shapes[Int(side)]
  marker = "bytes raw = [{hex(@stuffing.end)}]"
  body = "amount {shape.amount.name}, " + match shape.ending {
    :list(listing) => listing.declare(shape)
    :rest => "data bytes"
    :padded(it) => "data bytes({it.size}) padded with [{hex([@stuffing.byte(it.pad)])}]"
    :counted => "data bytes(size {stage(shape.is_length_after)})"
    :comma => "data bytes until stop, stop text = \",\""
    :marker => "data bytes until stop, stop {marker}"
  }

  last = if shape.is_framed {
    "body"
  } else if shape.ending is :comma | :marker {
    "stop"
  } else {
    "data"
  }

  var fields: List<Text> = [
    "start bytes raw = [{hex(@stuffing.start)}]",
    "seq {shape.header.name} = {side.sequence}",
    "size {shape.header.name} = length(data {stage(shape.is_length_after)})",
    if shape.is_framed { "body" } else { body },
    "end {marker}",
  ]

  check = "{shape.check.name}(size..{last}, seq {stage(shape.is_check_after)})"
  fields.insert(if shape.is_check_first { 1 } else { 4 }, "check {shape.header.name} = {check}")
  head = "message {side.message} from {side.name}"
  if not shape.is_framed { return "{head} \{ {fields.join(", ")} }" }
  "frame {side.frame} \{ {fields.join(", ")} } {head} in {side.frame} \{ {body} }"
}

pub data Line { side: Side, amount: Amount, data: Letters }
pub type FewLines = List<Line> where 1 <= it.size <= 3
pub type Letters = List<Letter> where it.size <= 20

pub type Amount =
  | stated(u16)
  | of_previous
  | of_first
  | of_sender(Side)
  | of_type(Side)
  | of_frame(Side)

pub data Field { name: Text, number: Int?, wire: List<u8> }
pub data Message { side: Side, head: Text, values: Text, amount: Int, fields: List<Field> }

pub fn Message.wire(self) -> List<u8> { @fields.flat_map(field => field.wire) }

// The host speaks first, and a delimiter that would end the data early is left out of it.
pub fn Dialect.play(self, lines: [Line]) -> List<Message> {
  var said = List<Message>(), asks = 0
  for turn, line in lines {
    side: Side = if turn == 0 { :host } else { line.side }
    if side == :host { asks += 1 }

    ending = @shapes[Int(side)].ending
    var data = line.data.map(letter => @stuffing.byte(letter))
    if ending == :comma { data.retain(byte => byte != ',') }
    if ending == :marker { data = data.replace("\r\n", "\r,") }
    if ending is :padded(padding) { data = padding.fit(data, @stuffing) }

    (formula, amount) = @amount(line.amount, said)
    said.push(Message {
      side,
      head: "m{turn}: {side.message}",
      values: "amount = {formula}, data = {ending.value(data)}",
      amount,
      fields: @fields(@shapes[Int(side)], 0x7C + (asks - 1) % 4, amount, data),
    })
  }

  said
}

// Returns a formula and its value. An echo with nothing to echo becomes 0.
fn Dialect.amount(self, amount: Amount, said: [Message]) -> (Text, Int) {
  name: Text = match amount {
    :stated(number) => return ("{number}", Int(number))
    :of_previous => "previous"
    :of_first => "m0"
    :of_sender(side) => side.name
    :of_frame(side) if @shapes[Int(side)].is_framed => side.frame
    :of_frame(side) | :of_type(side) => side.message
  }

  for turn, message in reverse said {
    if ["previous", "m{turn}", message.side.name, message.side.frame, message.side.message].has(
      name
    ) {
      return ("{name}.amount", message.amount)
    }
  }

  ("0", 0)
}

fn Dialect.fields(self, shape: Shape, seq: Int, amount: Int, data: [u8]) -> List<Field> {
  parts = @data_parts(shape, seq, data)
  plain = parts.flat_map(part => part.wire)
  size = if shape.is_length_after { @stuffing.stuffed(plain).size } else { plain.size }
  count: List<u8> = match shape.ending {
    :list(it) if it.is_counted => [u8(if it.has_records { runs_of(data).size } else { data.size })]
    else => []
  }

  stop: [u8] = match shape.ending {
    :rest | :counted | :padded(_) | :list(_) => []
    :comma => [',']
    :marker => @stuffing.end
  }

  at_check: Stuffing = if shape.is_check_after { @stuffing } else { :unescaped }
  payload = concat([shape.header.bytes(size), shape.amount.bytes(amount), count, plain])
  check = shape.check.of(concat([
    at_check.stuffed(payload),
    stop,
    at_check.stuffed(shape.header.bytes(seq)),
  ]))

  var fields: List<Field> = [
    Field { name: "start", number: none, wire: @stuffing.start },
    @number("seq", shape.header, seq),
    @number("size", shape.header, size),
    @number("amount", shape.amount, amount),
  ]

  if count is [n] {
    fields.push(Field { name: "n", number: Int(n), wire: @stuffing.stuffed(count) })
  }

  for part in parts {
    fields.push(Field { ..part, wire: @stuffing.stuffed(part.wire) })
  }

  if not stop.is_empty() {
    fields.push(Field { name: "stop", number: none, wire: stop })
  }

  fields.insert(
    if shape.is_check_first { 1 } else { fields.size },
    @number("check", shape.header, check),
  )
  fields + [Field { name: "end", number: none, wire: @stuffing.end }]
}

// Returns the data's fields, before escaping.
fn Dialect.data_parts(self, shape: Shape, seq: Int, data: [u8]) -> List<Field> {
  if shape.ending is :padded(it) {
    padding = List.filled(it.size - data.size, @stuffing.byte(it.pad))
    return [Field { name: "data", number: none, wire: concat([data, padding]) }]
  }

  :list(listing) = shape.ending else return [Field { name: "data", number: none, wire: data }]
  if not listing.has_records {
    return List.filled_by(data.size, at => byte_field("data[{at}]", data[at]))
  }

  at_length: Stuffing = if shape.is_length_after { @stuffing } else { :unescaped }
  at_check: Stuffing = if shape.is_check_after { @stuffing } else { :unescaped }
  var parts = List<Field>()
  for at, run in runs_of(data) {
    id = byte_field("data[{at}].id", seq + at)
    size = byte_field("data[{at}].size", at_length.stuffed(run).size)
    check = shape.check.of(at_check.stuffed(concat([id.wire, size.wire, run])))
    parts.append([
      id,
      size,
      Field { name: "data[{at}].run", number: none, wire: run },
      Field { name: "data[{at}].check", number: check, wire: shape.header.bytes(check) },
    ])
  }

  parts
}

fn byte_field(name: Str, number: Int) -> Field { Field { name, number, wire: [u8(number)] } }

fn Dialect.number(self, name: Str, numeral: Numeral, number: Int) -> Field {
  Field { name, number, wire: @stuffing.stuffed(numeral.bytes(number)) }
}
