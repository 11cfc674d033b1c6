import ./helpers { framed, hdlc, step_of, verdict }

test "values that aren't stated are read from the hex" {
  expect verdict(framed, each("", "data = [01 7E] ") + "is [02 01 7D 5E 81 7E]") == "right"
}

test "a missing escape is a mistake" {
  expect verdict(framed, "is [01 7E 7F 7E]") == "1..2 M.data should be 7D 5E"
}

test "a message may be too short, too long or unreadable" {
  expect verdict("x u8, y u16be", "is [01 02]") == "1..2 M.y is cut short"
  expect verdict("x u8", "is []") == "0..0 M.x is cut short"
  expect verdict("x u8", "is [01 02]") == "1..2 extra bytes"
  expect verdict("x bcd2", "is [1A]") == "0..1 M.x: its bytes aren't a value of its type"
  expect verdict("x u8, y u8 = x + 1", "is [FF 00]") == "1..2 M.y: 256 isn't from 0 to 255"
}

test "hex that's only right if a field holds its delimiter is wrong, and doesn't end the run" {
  fields = "x text until end, end u8 = 0"
  expect verdict(fields, "is [61 00 00]") == "2..3 extra bytes"
  expect verdict(fields + ", sum u8 = sum8(x)", each("", `x = "a\x00b" `) + "is [61 00 62 00 C3]")
    == "0..3 M.x: a receiver would mistake its end"
}

test "text with no size may be followed by a separator and more text" {
  fields = `x text, star text = "*", y text until cr, cr u8 = 13`
  expect verdict(fields, "is [41 2A 42 0D]") == "right"
}

test "a length tells where text with no size ends" {
  fields = "n u8 = length(x), x text, y text until cr, cr u8 = 13"
  expect verdict(fields, "is [01 41 42 0D]") == "right"
}

// The claims only cover calls that return, so these odd layouts look for a panic.
type Name = a | b | c

type Use =
  | given
  | constant
  | same(Name)
  | length(Name, Name, Bool)
  | sum(Name, Name, Bool)
  | count(Name)
  | pick(Name, Name)

type Shape =
  | number(Use)
  | digits(Use)
  | counted(Use)
  | until(Name)
  | rest
  | padded
  | values(Use)
  | records(Use, Use)

data Sketch { shape: Shape, is_raw: Bool }
type Letter = Int where 0 <= it < 6

fn Use.formula(self) -> Text {
  match self {
    :given | :constant => "1"
    :same(name) => name.name
    :count(list) => "count({list.name})"
    :pick(list, index) => "{list.name}[{if list == index { "1" } else { index.name }}]"
    :length(first, last, is_after) => "length({covered(first, last, is_after)})"
    :sum(first, last, is_after) => "sum8({covered(first, last, is_after)})"
  }
}

fn Use.list(self) -> Text {
  if self is :given { "list" } else { "list({@formula()})" }
}

fn covered(one: Name, other: Name, is_after: Bool) -> Text {
  (first, last) = if Int(one) <= Int(other) { (one, other) } else { (other, one) }
  "{first.name}..{last.name} {if is_after { "after" } else { "before" }} escaping"
}

fn Sketch.declaration(self) -> Text {
  raw = if @is_raw { " raw" } else { "" }
  match @shape {
    :number(:given) => "u8{raw}"
    :digits(:given) => "bcd2{raw}"
    :number(use) => "u8{raw} = {use.formula()}"
    :digits(use) => "bcd2{raw} = {use.formula()}"
    :counted(use) => "bytes({use.formula()}){raw}"
    :until(name) => "bytes until {name.name}{raw}"
    :rest => "bytes{raw}"
    :padded => "bytes(2) padded with [7D]{raw}"
    :values(count) => "{count.list()} of bcd2{raw}"
    :records(count, :given) => "{count.list()} \{ n u8 = length(x), x bytes(n){raw} }"
    :records(count, size) => "{count.list()} \{ x bytes({size.formula()}){raw} }"
  }
}

test "any hex gets a verdict, and a correction passes" (
  sketches: [Sketch; 3],
  letters: List<Letter>,
  doubles: Bool,
) {
  fields = Name.all.map(name => "{name.name} {sketches[Int(name)].declaration()}").join(", ")
  alphabet: [u8] = [0, 1, 2, 0x5E, 0x7D, 0x7E]
  escapes = if doubles { `escapes { [7D] as [7D 7D] }` } else { hdlc }
  step = step_of(fields, "is []", escapes) catch _ { return }  // Many sketches are circular.

  context = Context { step, echoed: Map() }
  :wrong(mistake) = check(context, letters.map(letter => alphabet[letter])) else return
  expect mistake.start <= mistake.end <= letters.size
  if mistake.corrected is some(example) { expect check(context, example.wire) is :right(_) }
}
