# A text protocol: a GPS receiver's NMEA 0183 sentence.

message Sentence from receiver {
  start    text = "$"
  type     text(5)
  fields   text until star
  star     text = "*"
  checksum hex2 = xor8(type..fields)
  end      text = "\r\n"
}

conversation "A position fix" {
  Sentence type = "GPGGA", fields = ",123519,4807.038,N,01131.000,E,1,08,0.9,545.4,M,46.9,M,,"
}
