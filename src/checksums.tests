import crc as library_crc

test "each checksum of 123456789 is its published check value" {
  all = built_in()
  expect all.map((name, checksum) => "{name} {checksum.compute("123456789").hex(1)}") == [
    "sum8 dd",
    "sum16 1dd",
    "lrc8 23",
    "xor8 31",
    "fletcher16 1ede",
    "crc8_smbus f4",
    "crc8_maxim a1",
    "crc16_arc bb3d",
    "crc16_modbus 4b37",
    "crc16_xmodem 31c3",
    "crc16_ccitt_false 29b1",
    "crc16_kermit 2189",
    "crc16_x25 906e",
    "crc32 cbf43926",
  ]
}

test "a CRC may be narrower than a byte, or reflected on one side" {
  usb = Crc { width: 5, poly: 5, init: 0x1F, refin: true, refout: true, xorout: 0x1F }
  expect usb.compute("123456789") == 0x19

  umts = Crc { width: 12, poly: 0x80F, refout: true }
  expect umts.compute("123456789") == 0xDAF
}

test "wide CRCs agree with the library's" (bytes: List<u8>) {
  ones = u64.max_value()
  xz = reflected(Crc { width: 64, poly: 0x42F0_E1EB_A9EA_3693, init: ones, xorout: ones })
  expect xz.compute(bytes) == library_crc.crc64(0, bytes)
  expect built_in()["crc32"].compute(bytes) == library_crc.crc32(0, bytes)
}

test "an LRC brings the sum to zero" (bytes: List<u8>) {
  lrc = u8(Checksum.negated_sum8.compute(bytes))
  expect Checksum.sum(256).compute(bytes + [lrc]) == 0
}
