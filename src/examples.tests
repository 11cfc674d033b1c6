import ./helpers { built, hdlc }

test "a message that a receiver would read differently is refused" {
  protocol = hdlc + `message M from a { x bytes, y u8 raw, z u8 } `
  expect built(protocol + `conversation "T" { M x = [01], y = 0x7D, z = 0x5F }`) == "01 7D 5F"
  expect built(protocol + `conversation "T" { M x = [01], y = 0x7D, z = 0x5E }`)
    == "M.x wouldn't decode to its value, since a receiver would mistake its end"
}

test "text can't hold its own delimiter" {
  protocol = `message M from a { x text until end, end u8 = 0 } `
  expect built(protocol + `conversation "T" { M x = "ab" }`) == "61 62 00"
  expect built(protocol + `conversation "T" { M x = "a\x00b" }`)
    == "M.x wouldn't decode to its value, since a receiver would mistake its end"
}

test "a size may be worked out from a field that has none" {
  protocol = `message M from a { x bytes, mask bytes(length(x)) } `
  expect built(protocol + `conversation "T" { M x = [01 02], mask = [FF 0F] }`) == "01 02 FF 0F"
}

test "a receiver finds a separator that the layout gives, but not one that the conversation does" {
  protocol = `
    message Known from a { x text, star text = "*", y text until nul, nul u8 = 0 }
    message Open from a { x text, star text(1) default "*", y text until nul, nul u8 = 0 }
    `
  expect built(protocol + `conversation "T" { Known x = "A", y = "B" }`) == "41 2A 42 00"
  expect built(protocol + `conversation "T" { Open x = "A", star = "*", y = "B" }`)
    == "Open.x wouldn't decode to its value, since a receiver would mistake its end"
}
