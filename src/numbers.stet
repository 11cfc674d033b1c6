// The ways that a protocol writes a whole number in a fixed count of bytes.

// What each byte of a number holds. A byte is one digit in this radix.
pub table Notation | radix: i128 {
  binary           | 256
  bcd              | 100
  ascii_hex        | 16
  ascii_decimal    | 10
}

// The longest number is one of 64 bits in decimal digits.
pub type Width = Int where 1 <= it <= 20

pub data Format {
  notation: Notation = :binary,
  width: Width,
  is_signed: Bool = false,
  is_little_endian: Bool = false,
}

// Returns the format with a name such as u8, i16le, u32be, hex2, dec3 or bcd4.
pub fn Format.named(name: Str) -> Format? { formats.get(name) }

const formats: Map<Text, Format> = all_formats()

fn all_formats() -> Map<Text, Format> {
  var all = Map<Text, Format>()
  for (letter, is_signed) in [("u", false), ("i", true)] {
    all["{letter}8"] = Format { width: 1, is_signed }
    for width in 2..=8 {
      all["{letter}{width * 8}be"] = Format { width, is_signed }
      all["{letter}{width * 8}le"] = Format { width, is_signed, is_little_endian: true }
    }
  }

  for width in 1..=16 { all["hex{width}"] = Format { notation: :ascii_hex, width } }
  for width in 1..=20 {
    all["dec{width}"] = Format { notation: :ascii_decimal, width }
  }

  for width in 1..=10 { all["bcd{width * 2}"] = Format { notation: :bcd, width } }
  all
}

pub fn Format.lowest(self) -> i128 {
  if @is_signed { -(@notation.capacity(@width) / 2) } else { 0 }
}

pub fn Format.highest(self) -> i128 { @lowest() + @notation.capacity(@width) - 1 }

// Returns none if the number doesn't fit.
pub fn Format.encode(self, number: i128) -> List<u8>? {
  claim (result is not none) == (@lowest() <= number <= @highest())
  claim (result is not none) == @holds(number)
  claim if result is some(bytes) { bytes == @spelling(number) }
  claim if result is some(bytes) { bytes.size == @width and @decode(bytes) == number }

  if not @lowest() <= number <= @highest() { return none }

  unsigned = if number < 0 { number + @notation.capacity(@width) } else { number }
  bytes = @notation.write(unsigned, @width)
  if @is_little_endian { bytes.reversed() } else { bytes }
}

// Returns none if there are too few or too many bytes, or one of them isn't a digit.
pub fn Format.decode(self, bytes: [u8]) -> i128? {
  if bytes.size != @width { return none }

  high_first = if @is_little_endian { bytes.reversed() } else { copy bytes }
  unsigned = try @notation.parse(high_first)
  if unsigned > @highest() { unsigned - @notation.capacity(@width) } else { unsigned }
}

// Returns how many numbers can be written in `count` bytes.
fn Notation.capacity(self, count: Size) -> i128 {
  claim result == power(@radix, count)

  if count == 0 { 1 } else { @radix * @capacity(count - 1) }
}

// Writes the most significant digit first.
fn Notation.write(self, number: i128, count: Size) -> List<u8> {
  proved require 0 <= number < power(@radix, count)
  claim result.size == count and worth(self, result) == number
  claim result == digits(self, number, count)

  if count == 0 { return [] }

  var bytes = @write(number / @radix, count - 1)
  bytes.push(@symbol(u8(number % @radix)))
  bytes
}

fn Notation.parse(self, bytes: [u8]) -> i128? {
  claim result == worth(self, bytes)

  last = bytes.last() else return 0
  high = try @parse(bytes[..bytes.size - 1])
  high * @radix + try @digit(last)
}

fn Notation.symbol(self, digit: u8) -> u8 {
  require digit < @radix
  claim @digit(result) == digit

  match self {
    :binary => digit
    :bcd => digit / 10 * 16 + digit % 10
    :ascii_hex | :ascii_decimal => if digit < 10 { '0' + digit } else { 'A' + (digit - 10) }
  }
}

fn Notation.digit(self, symbol: u8) -> u8? {
  match (self, symbol) {
    (:binary, _) => symbol
    (:bcd, _) if symbol / 16 < 10 and symbol % 16 < 10 => symbol / 16 * 10 + symbol % 16
    (:ascii_hex | :ascii_decimal, '0'..='9') => symbol - '0'
    (:ascii_hex, 'A'..='F') => symbol - 'A' + 10
    else => none
  }
}

pub spec fn Format.holds(self, number: Int) -> Bool {
  count = power(@notation.radix, @width)
  if @is_signed { -count <= 2 * number < count } else { 0 <= number < count }
}

pub spec fn Format.spelling(self, number: Int) -> [u8] {
  unsigned = if number < 0 { number + power(@notation.radix, @width) } else { number }
  high_first = digits(@notation, unsigned, @width)
  if @is_little_endian { high_first.reversed() } else { high_first }
}

spec fn digits(notation: Notation, number: Int, count: Int) -> [u8] {
  decreases count

  if count <= 0 or number < 0 { return [] }

  last: u8 = match notation {
    :binary => u8(number % 256)
    :bcd => u8(number % 100 / 10 * 0x10 + number % 10)
    :ascii_hex => "0123456789ABCDEF".bytes[number % 16]
    :ascii_decimal => "0123456789".bytes[number % 10]
  }

  digits(notation, number / notation.radix, count - 1) + [last]
}

spec fn power(radix: Int, count: Int) -> Int {
  if count <= 0 { 1 } else { radix * power(radix, count - 1) }
}

spec fn worth(notation: Notation, bytes: [u8]) -> Int? {
  last = bytes.last() else return 0
  high = try worth(notation, bytes[..bytes.size - 1])
  high * notation.radix + try notation.digit(last)
}
