// A plain model of one protocol with HDLC's escapes, which shares no code with the program. Its
// bytes come from a small alphabet, so that escapes are common.
import ./helpers { hdlc }

pub table Symbol | byte: u8 {
  zero           | 0x00
  one            | 0x01
  three          | 0x03
  code           | 0x5E
  lead           | 0x7D
  flag           | 0x7E
}

pub data Variant { is_length_after: Bool, is_sum_after: Bool, is_counted: Bool }

fn stage(is_after: Bool) -> Str {
  if is_after { "after escaping" } else { "before escaping" }
}

pub fn Variant.source(self, lines: [Text]) -> Text {
  data_size = if @is_counted { "(size {stage(@is_length_after)})" } else { "" }
  """
    {hdlc}
    counter n from 0x7C to 0x7F
    frame F \{
      start u8 raw = 0x7E
      seq u8
      size u16le = length(data {stage(@is_length_after)})
      data bytes{data_size}
      body
      sum u8 = sum8(seq..body {stage(@is_sum_after)})
      end u8 raw = 0x7E
    }
    message Ask from host in F \{ seq = next(n) }
    message Tell from device in F \{ seq = Ask.seq }
    conversation "T" \{ {lines.join("\n")} }
    """
}

pub fn speaker(turn: Int) -> Str {
  if turn % 2 == 0 { "Ask" } else { "Tell" }
}

fn stuffed(bytes: [u8]) -> List<u8> {
  var out = List<u8>()
  for byte in bytes {
    if byte is 0x7D | 0x7E { out.extend([0x7D, byte ^ 0x20]) } else { out.push(byte) }
  }

  out
}

// Returns the bytes of each field of a conversation's message.
pub fn Variant.model(self, turn: Int, data: [u8]) -> List<List<u8>> {
  seq = [u8(0x7C + turn / 2 % 4)]
  size = u16(if @is_length_after { stuffed(data).size } else { data.size }).le_bytes()
  plain = concat([seq, size, data])
  summed = if @is_sum_after { stuffed(plain) } else { plain }
  sum = [u8(summed.sum(byte => Int(byte)) % 256)]
  [[0x7E], stuffed(seq), stuffed(size), stuffed(data), stuffed(sum), [0x7E]]
}
