// The checksums that serial protocols use.
import ./tokens { Tokens }

pub type Checksum = sum(modulus: Modulus) | negated_sum8 | xor8 | fletcher16 | crc(Crc)
pub type Modulus = u64 where it > 0
pub type CrcWidth = Int where 1 <= it <= 64

// A CRC, by the parameters that catalogs give for it.
pub data Crc {
  width: CrcWidth,
  poly: u64,
  init: u64 = 0,
  refin: Bool = false,
  refout: Bool = false,
  xorout: u64 = 0,
}

pub fn built_in() -> Map<Text, Checksum> {
  Map.of_pairs([
    ("sum8", :sum(0x100)),
    ("sum16", :sum(0x1_0000)),
    ("lrc8", :negated_sum8),
    ("xor8", :xor8),
    ("fletcher16", :fletcher16),
    ("crc8_smbus", :crc(Crc { width: 8, poly: 0x07 })),
    ("crc8_maxim", reflected(Crc { width: 8, poly: 0x31 })),
    ("crc16_arc", reflected(Crc { width: 16, poly: 0x8005 })),
    ("crc16_modbus", reflected(Crc { width: 16, poly: 0x8005, init: 0xFFFF })),
    ("crc16_xmodem", :crc(Crc { width: 16, poly: 0x1021 })),
    ("crc16_ccitt_false", :crc(Crc { width: 16, poly: 0x1021, init: 0xFFFF })),
    ("crc16_kermit", reflected(Crc { width: 16, poly: 0x1021 })),
    ("crc16_x25", reflected(Crc { width: 16, poly: 0x1021, init: 0xFFFF, xorout: 0xFFFF })),
    ("crc32", reflected(Crc { width: 32, poly: 0x04C11DB7, init: 0xFFFFFFFF, xorout: 0xFFFFFFFF })),
  ])
}

fn reflected(crc: Crc) -> Checksum { :crc(Crc { ..crc, refin: true, refout: true }) }

// { width = 16, poly = 0x1021, init = 0, refin = false, refout = false, xorout = 0 }
pub fn parse_crc(edit input: Tokens) -> Crc {
  place = input.place()
  var crc = Crc { width: 64, poly: 0 }, given = Set<Text>()
  input.block(line => {
    name = copy line.peek().spelling
    if given.has(name) { fail line.place().problem("{name} is given two values") }
    crc.parse_parameter(edit line)
    given.add(name)
  })

  if not given.has("width") or not given.has("poly") {
    fail place.problem("a CRC needs a width and a poly")
  }

  for (name, bits) in [("poly", crc.poly), ("init", crc.init), ("xorout", crc.xorout)] {
    if bits.bit_width() > crc.width { fail place.problem("{name} is wider than {crc.width} bits") }
  }

  crc
}

fn Crc.parse_parameter(edit self, edit input: Tokens) {
  place = input.place()
  name = input.word("a CRC's parameter")
  input.skip("=")
  match name {
    "width" =>
      @width = CrcWidth.of(input.number()) else fail place.problem("a CRC's width is from 1 to 64")
    "poly" => @poly = input.number()
    "init" => @init = input.number()
    "refin" => @refin = parse_flag(edit input)
    "refout" => @refout = parse_flag(edit input)
    "xorout" => @xorout = input.number()
    else => fail place.problem("{name} isn't width, poly, init, refin, refout or xorout")
  }
}

fn parse_flag(edit input: Tokens) -> Bool {
  if input.eat("true") { return true }
  if input.eat("false") { return false }

  fail input.expected("true or false")
}

pub fn Checksum.compute(self, bytes: [u8]) -> u64 {
  match self {
    :sum(modulus) => total(bytes) % modulus
    :negated_sum8 => (256 - total(bytes) % 256) % 256
    :xor8 => xor(bytes)
    :fletcher16 => fletcher16(bytes)
    :crc(crc) => crc.compute(bytes)
  }
}

fn total(bytes: [u8]) -> u64 { bytes.sum(byte => u64(byte)) }

fn xor(bytes: [u8]) -> u8 {
  var parity: u8 = 0
  for byte in bytes { parity ^= byte }
  parity
}

fn fletcher16(bytes: [u8]) -> u64 {
  var low: u64 = 0, high: u64 = 0
  for byte in bytes {
    low = (low + byte) % 255
    high = (high + low) % 255
  }

  high * 256 + low
}

// The register is kept in the top bits of a word, so that one loop serves every width.
fn Crc.compute(self, bytes: [u8]) -> u64 {
  unused_bits = 64 - @width
  poly = @poly <<% unused_bits
  var register = @init <<% unused_bits
  for byte in bytes {
    register ^= u64(if @refin { byte.reverse_bits() } else { byte }) << 56
    for _ in 0..8 {
      register = if (register >> 63) == 1 { (register <<% 1) ^ poly } else { register <<% 1 }
    }
  }

  remainder = if @refout { register.reverse_bits() } else { register >> unused_bits }
  remainder ^ @xorout
}
