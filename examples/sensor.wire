# A made-up sensor, whose protocol has a frame, escapes, sequence numbers and a session token.

escapes {
  [7E] as [7D 5E]
  [7D] as [7D 5D]
}

counter requests from 1 to 255

values Command { login = 0x01, read = 0x02 }
values Status { ok = 0, busy = 1, denied = 2 }

frame Packet {
  start    u8 raw = 0x7E                     "Start of frame"
  length   u8 = length(sequence..body)
  sequence u8 default next(requests)
  body
  crc      u16le = crc16_x25(length..body)
  end      u8 raw = 0x7E                     "End of frame"
}

message Login from host in Packet {
  command u8 as Command = login
  user    text until nul
  nul     u8 = 0                             "End of the name"
  pin     bcd4
}

message Welcome from sensor in Packet {
  sequence = host.sequence
  token   u16be                              "Session token"
}

message Read from host in Packet {
  command u8 as Command = read
  token   u16be = Welcome.token
  channel u8 default 0
}

message Reading from sensor in Packet {
  sequence = host.sequence
  status      u8 as Status = ok
  temperature i16be                          "In tenths of a degree"
}

message Refusal from sensor in Packet {
  sequence = host.sequence
  status u8 as Status
}

conversation "Reading the temperature" {
  Login user = "lab", pin = 1234
  Welcome token = 0x7E42
  first: Read channel = 2
  Refusal status = busy
  Read sequence = first.sequence, channel = first.channel  "A retry keeps its sequence number."
  Reading temperature = -55
}
