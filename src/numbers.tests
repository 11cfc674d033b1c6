import codec
import ./helpers { file_of, outcome, outcomes_of }
import ./values

fn encoded(name: Str, number: i128) -> Text? {
  format = Format.named(name) else panic("no format is named {name}")
  codec.hex(try format.encode(number))
}

test "each notation and byte order" {
  expect encoded("u8", 200) == "c8"
  expect encoded("u16be", 0x1234) == "1234"
  expect encoded("u24le", 0x123456) == "563412"
  expect encoded("i16le", -2) == "feff"
  expect encoded("u64be", 0xFFFF_FFFF_FFFF_FFFF) == "ffffffffffffffff"
  expect encoded("hex4", 0x1AF) == codec.hex("01AF")
  expect encoded("dec3", 42) == codec.hex("042")
  expect encoded("bcd4", 1987) == "1987"
}

test "a number is refused just past each end of its range" {
  expect encoded("u8", 255) == "ff" and encoded("u8", 256) is none
  expect encoded("u8", 0) == "00" and encoded("u8", -1) is none
  expect encoded("i8", 127) == "7f" and encoded("i8", 128) is none
  expect encoded("i8", -128) == "80" and encoded("i8", -129) is none
  expect encoded("bcd2", 99) == "99" and encoded("bcd2", 100) is none
}

test "a wide number has to state its byte order" { expect Format.named("u16") is none }

test "a number has only one spelling" {
  format = Format { notation: each(Notation.all), width: 1, is_signed: each(false, true) }
  for code in 0..256 {
    bytes = [u8(code)]
    if format.decode(bytes) is some(number) { expect format.encode(number) == bytes }
  }
}

test "every binary type has the size, sign and byte order of its name" {
  size = each(2..9)
  letter = each("u", "i")
  zeros = "00".repeat(size - 1)
  expect encoded("{letter}{size * 8}be", 1) == "{zeros}01"
  expect encoded("{letter}{size * 8}le", 1) == "01{zeros}"
  expect (encoded("{letter}{size * 8}{each("be", "le")}", -1) is none) == (letter == "u")
}

test "every other type has as many digits as its name says" {
  count = each(1..21)
  digits = 9.zero_pad(count)
  expect encoded("dec{count}", 9) == codec.hex(digits)
  if count <= 16 { expect encoded("hex{count}", 9) == codec.hex(digits) }
  if count % 2 == 0 { expect encoded("bcd{count}", 9) == digits }
}

test "a SIM card's number of 20 digits can be written" {
  expect outcome("x bcd20", "x = 89014103211118510720", declarations: "")
    == "89 01 41 03 21 11 18 51 07 20"
}

test "both ends of every type's range can be written, as a value or under a name" {
  for name, format in formats {
    for number in [format.lowest(), format.highest()] {
      hex = values.spaced_hex(format.encode(number) else panic("{number} is in range"))
      file =
        file_of("x {name} as V", "M x = {number}\n M x = edge", "values V \{ edge = {number} }")
      expect outcomes_of(file) == [hex, hex]
    }
  }
}
