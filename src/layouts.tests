import ./helpers { hdlc, manual_of, refusal }

test "a field is worked out after those that it needs" {
  manual = manual_of(`message M from a { sum u8 = sum8(size), size u8 = length(data), data bytes }`)
  expect manual.protocol.messages["M"].layout.order == [2, 1, 0]
}

test "a circle is refused, with just its own fields named" {
  expect refusal(`message M from a { x u8, sum u8 = sum8(x..sum) }`)
    == "circular calculation in M: sum depends on itself"
  expect refusal(`message M from a { w u8 = x, x u8 = y + 1, y u8 = xor8(z), z u8 = x }`)
    == "circular calculation in M: x depends on y, which depends on z, which depends on x"
}

test "a length may cover itself and its checksum, if their sizes can't change" {
  before = `message M from a { n u8 = length(n..sum), sum u8 = sum8(n) }`
  after = `message M from a { n u8 raw = length(n..sum after escaping), sum u8 = sum8(n) }`
  expect refusal(hdlc + before) is none
  expect refusal(after) is none
  expect refusal(hdlc + after) == "circular calculation in M: n depends on sum, which depends on n"
}

test "of all the ways for three fields to use each other, just the circular ones are refused" {
  names = ["a", "b", "c"]
  for links in 0..512 {
    used = List.filled_by(3, from => [0, 1, 2].filter(to => ((links >> (3 * from + to)) & 1) == 1))
    lines =
      [0, 1, 2].map(at => "{names[at]} u8 = 0" + used[at].map(to => " + {names[to]}").join(""))

    // A refusal may name any circle, and begin at any of its fields.
    var circles = List<Text>()
    for x, name in names {
      if used[x].has(x) { circles.push("{name} depends on itself") }
      for y in used[x].filter(it => it != x) {
        start = "{name} depends on {names[y]}, which depends on"
        if used[y].has(x) { circles.push("{start} {name}") }
        z = 3 - x - y
        if used[y].has(z) and used[z].has(x) {
          circles.push("{start} {names[z]}, which depends on {name}")
        }
      }
    }

    if refusal("message M from host \{ {lines.join(", ")} }") is some(message) {
      expect circles.any(circle => message == "circular calculation in M: {circle}")
    } else {
      expect circles.is_empty()
    }
  }
}
