import ./helpers { outcomes_of }

const protocol = `
  counter n from 1 to 255
  message Grant from device { token u16be }
  message Use from host { seq u8 = next(n), token u16le = Grant.token, sum u8 = sum8(seq..token) }
  message Done from device { seq u8 = Use.seq | 0x80, sum u8 = previous.sum }
  `

fn session(token: Str) -> List<Text> {
  outcomes_of("{protocol} conversation \"T\" \{ Grant token = {token} \n Use, Done, Use, Done }")
}

test "one changed value carries through the later messages" {
  expect session("0x0102") == ["01 02", "01 02 01 04", "81 04", "02 02 01 05", "82 05"]
  expect session("0x0109") == ["01 09", "01 09 01 0B", "81 0B", "02 09 01 0C", "82 0C"]
}

test "a value that doesn't fit stops the conversation" {
  expect session("65536") == ["Grant.token: 65536 isn't from 0 to 65535"]
}

const sensor: [u8] = embed "../examples/sensor.wire"
const nmea: [u8] = embed "../examples/nmea.wire"

test "the sensor's conversation matches frames that were worked out separately" {
  expect outcomes_of(sensor.utf8_lossy()) == [
    "7E 08 01 01 6C 61 62 00 12 34 E1 BD 7E",
    "7E 03 01 7D 5E 42 0D 88 7E",
    "7E 05 02 02 7D 5E 42 02 F1 0A 7E",
    "7E 02 02 01 4D 51 7E",
    "7E 05 02 02 7D 5E 42 02 F1 0A 7E",
    "7E 04 02 00 FF C9 1C 7F 7E",
  ]
}

test "a well-known NMEA sentence gets its published checksum" {
  sentence = "$GPGGA,123519,4807.038,N,01131.000,E,1,08,0.9,545.4,M,46.9,M,,*47\r\n"
  expect outcomes_of(nmea.utf8_lossy()) == [values.spaced_hex(sentence)]
}
