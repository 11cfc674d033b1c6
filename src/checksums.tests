import crc as library_crc
import ./helpers { last_outcome_of, refusal }

test "each checksum of 123456789 is its published check value" {
  all = built_in()
  expect all.map((name, checksum) => "{name} {checksum.compute("123456789").hex(1)}") == [
    "sum8 dd",
    "sum16 1dd",
    "lrc8 23",
    "xor8 31",
    "fletcher16 1ede",
    "crc8_smbus f4",
    "crc8_maxim a1",
    "crc16_arc bb3d",
    "crc16_modbus 4b37",
    "crc16_xmodem 31c3",
    "crc16_ccitt_false 29b1",
    "crc16_kermit 2189",
    "crc16_x25 906e",
    "crc32 cbf43926",
  ]
}

test "a CRC may be narrower than a byte, or reflected on one side" {
  usb = Crc { width: 5, poly: 5, init: 0x1F, refin: true, refout: true, xorout: 0x1F }
  expect usb.compute("123456789") == 0x19

  umts = Crc { width: 12, poly: 0x80F, refout: true }
  expect umts.compute("123456789") == 0xDAF
}

test "wide CRCs agree with the library's" (bytes: List<u8>) {
  ones = u64.max_value()
  xz = reflected(Crc { width: 64, poly: 0x42F0_E1EB_A9EA_3693, init: ones, xorout: ones })
  expect xz.compute(bytes) == library_crc.crc64(0, bytes)
  expect built_in()["crc32"].compute(bytes) == library_crc.crc32(0, bytes)
}

test "an LRC brings the sum to zero" (bytes: List<u8>) {
  lrc = u8(Checksum.negated_sum8.compute(bytes))
  expect Checksum.sum(256).compute(bytes + [lrc]) == 0
}

test "a writer can declare a CRC from a catalog" {
  source = `
    crc dnp { width = 16, poly = 0x3D65, init = 0, refin = true, refout = true, xorout = 0xFFFF }
    crc genibus { width = 16, poly = 0x1021, init = 0xFFFF, refin = false, xorout = 0xFFFF }
    crc umts { width = 12, poly = 0x80F, refout = true }
    message M from a { a u16be = dnp(x), b u16be = genibus(x), c u16be = umts(x), x text }
    conversation "T" { M x = "123456789" }
    `
  expect last_outcome_of(source).starts_with("EA 82 D6 4E 0D AF")
}

test "a CRC's parameters are checked" {
  expect refusal(`crc c { width = 8 }`) == "a CRC needs a width and a poly"
  expect refusal(`crc c { width = 65 }`) == "a CRC's width is from 1 to 64"
  expect refusal(`crc c { width = 8, poly = 0x107 }`) == "poly is wider than 8 bits"
  expect refusal(`crc c { poly = 1, poly = 1 }`) == "poly is given two values"
  expect refusal(`crc crc32 {}`) == "the name crc32 is already in use"
}
