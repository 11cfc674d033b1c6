# Modbus RTU's function 3, which reads holding registers.

message Read from master {
  unit     u8                                 "Device address"
  function u8 = 3                             "Read holding registers"
  address  u16be                              "First register"
  count    u16be                              "Number of registers"
  crc      u16le = crc16_modbus(unit..count)
}

message Registers from device {
  unit     u8 = Read.unit
  function u8 = Read.function
  size     u8 = length(data)
  data     bytes(Read.count * 2)              "Two bytes for each register"
  crc      u16le = crc16_modbus(unit..data)
}

conversation "Reading three registers" {
  Read unit = 17, address = 107, count = 3
  Registers data = [AE41 5652 4340]  "The device answers."
}
