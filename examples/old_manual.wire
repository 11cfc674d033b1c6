# Hex from an existing manual, to be checked against modbus.wire. Its last reply has a mistake.

conversation "Section 4.1" {
  Read is [01 03 00 00 00 01 84 0A]
  Registers is [01 03 02 00 0A 38 43]
}

conversation "Section 4.2" {
  Read address = 107 is [11 03 00 6B 00 03 76 87]
  Registers is [11 03 04 AE 41 56 52 43 40 49 AD]
}
