// Byte stuffing, by which a protocol sends each of its reserved bytes as two others.

// `byte` is sent as `lead` and then `code`.
pub data Rule { byte: u8, lead: u8, code: u8 }

// Why a receiver couldn't undo some rules.
pub type Flaw = escaped_twice(Rule) | shared_sequence(Rule) | unescaped_lead(Rule)

// Rules that a receiver can always undo.
pub type Escapes { pub readonly rules: List<Rule> }
  claim is_reversible(@rules)

spec fn is_reversible(rules: [Rule]) -> Bool {
  every rule in rules {
    (any other in rules { other.byte == rule.lead }) and every other in rules {
      (other.byte == rule.byte) == (other.lead == rule.lead and other.code == rule.code)
    }
  }
}

pub fn Escapes.empty() -> Escapes { Escapes { rules: [] } }

pub fn Escapes.of(rules: [Rule]) -> Escapes {
  claim succeeds == is_reversible(rules)
  claim if succeeds { result.rules == rules }

  for rule in rules {
    if not rules.any(other => other.byte == rule.lead) { fail Flaw.unescaped_lead(rule) }
    if rules.any(other => other.byte == rule.byte and not other.sends(rule.lead, rule.code)) {
      fail Flaw.escaped_twice(rule)
    }

    if rules.any(other => other.byte != rule.byte and other.sends(rule.lead, rule.code)) {
      fail Flaw.shared_sequence(rule)
    }
  }

  Escapes { rules }
}

fn Rule.sends(self, lead: u8, code: u8) -> Bool { @lead == lead and @code == code }

pub fn Escapes.is_empty(self) -> Bool { @rules.is_empty() }

pub fn Escapes.escape(self, plain: [u8]) -> List<u8> {
  claim result == escaped(self, plain)

  // A reserved byte, such as the one that ends a frame, is never sent unless a rule says to.
  claim every rule in @rules {
    if result.has(rule.byte) {
      any other in @rules { other.lead == rule.byte or other.code == rule.byte }
    }
  }

  var wire = List<u8>()
  for byte in plain {
    if @rule_for(byte) is some(rule) {
      wire.extend([rule.lead, rule.code])
    } else {
      wire.push(byte)
    }
  }

  wire
}

// A byte that begins no escape sequence stands for itself, even if it should have been escaped.
// That lets a check read a faulty example, and find the fault by escaping it again.
pub fn Escapes.unescape(self, wire: [u8]) -> List<u8> {
  claim result == unescaped(self, wire)

  var plain = List<u8>(), at = 0
  while at < wire.size {
    invariant 0 <= at <= wire.size and plain + unescaped(self, wire[at..]) == unescaped(self, wire)

    if @sequence_at_start(wire[at..]) is some(rule) {
      plain.push(rule.byte)
      at += 2
    } else {
      plain.push(wire[at])
      at += 1
    }
  }

  plain
}

// Returns how many bytes of the wire stand for its first unescaped byte.
pub fn Escapes.first_width(self, wire: [u8]) -> Size {
  if @sequence_at_start(wire) is none { 1 } else { 2 }
}

fn Escapes.rule_for(self, byte: u8) -> Rule? { @rules.first_where(rule => rule.byte == byte) }

fn Escapes.sequence_at_start(self, wire: [u8]) -> Rule? {
  [lead, code, ..] = wire else return none
  @rule_sending(lead, code)
}

fn Escapes.rule_sending(self, lead: u8, code: u8) -> Rule? {
  @rules.first_where(rule => rule.sends(lead, code))
}

pub spec fn escaped(escapes: Escapes, plain: [u8]) -> [u8] {
  claim if escapes.rules.size == 0 { result == plain }

  last = plain.last() else return []
  escaped(escapes, plain[..plain.size - 1]) + sent_as(escapes, last)
}

spec fn sent_as(escapes: Escapes, byte: u8) -> [u8] {
  if escapes.rule_for(byte) is some(rule) { [rule.lead, rule.code] } else { [byte] }
}

pub spec fn unescaped(escapes: Escapes, wire: [u8]) -> [u8] {
  if wire.size == 0 { return [] }
  if wire.size >= 2 and escapes.rule_sending(wire[0], wire[1]) is some(rule) {
    return [rule.byte] + unescaped(escapes, wire[2..])
  }

  [wire[0]] + unescaped(escapes, wire[1..])
}

pub proof fn escaping_is_undone(escapes: Escapes, plain: [u8]) {
  claim unescaped(escapes, escaped(escapes, plain)) == plain

  undone_before(escapes, plain, [])
}

proof fn undone_before(escapes: Escapes, plain: [u8], rest: [u8]) {
  claim unescaped(escapes, escaped(escapes, plain) + rest) == plain + unescaped(escapes, rest)

  if plain.last() is some(last) {
    undone_before(escapes, plain[..plain.size - 1], sent_as(escapes, last) + rest)
  }
}
