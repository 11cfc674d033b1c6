import ./values { spaced_hex }

// Only the operand `ten` has a value. Any operand's items are the squares.
fn answer(source: Str) -> Text {
  var input = Tokens("a", source)
  expression = parse(edit input, rest => rest.word("a value"), (_, name) => name) catch problem {
    return problem.message
  }

  value = expression.evaluate(
    name => if name == "ten" { :number(10) } else { none },
    (_, index) => :known(:number(index * index)),
  ) catch bad {
    return bad.reason
  }

  match value {
    some(:number(number)) => "{number}"
    some(:bytes(bytes)) => spaced_hex(bytes)
    none => "unknown"
  }
}

test "operators bind as they do in C" {
  expect answer("2 + 3 * ten") == "32"
  expect answer("(2 + 3) * ten") == "50"
  expect answer("ten - 3 - 2") == "5"
  expect answer("1 << 2 + 1 | 6 & 3 ^ 1") == "11"
  expect answer("~ten & 0xFF") == "245"
  expect answer("-ten % 256") == "246"
  expect answer("ten / 2 >> 1") == "2"
}

test "+ joins text and bytes" {
  expect answer(`"A" + [00]`) == "41 00"
  expect answer(`"A" + 1`) == "+ can't join a number to bytes"
  expect answer("[01] * [02]") == "* works on numbers, and not on bytes"
}

test "a calculation is exact, or it's refused" {
  expect answer("7 / 2") == "7 / 2 leaves a remainder"
  expect answer("7 % 0") == "7 % 0 has a divisor that isn't above 0"
  expect answer("2 << 126") == "2 << 126 is too large"
  expect answer("1 >> -1") == "1 >> -1 has a shift that isn't from 0 to 126"
  expect answer("1 + other") == "unknown"
}

test "no numbers make an operator panic" (operator: Operator, a: i128, b: i128) {
  _ = operator.calculate(a, b) catch BadValue(_) { return }
}

test "bad syntax is refused" {
  expect answer("1 +") == "expected a value, but found the end of the file"
  expect answer("(1") == "expected ')', but found the end of the file"
  expect answer(each("(", "-").repeat(5000)) == "this calculation is nested too deeply"
}

fn terms_of(source: Str) -> List<Term<Text>> {
  var input = Tokens("a", source)
  parse(edit input, rest => rest.word("a value"), (_, name) => name).terms
}

test "every pair of operators groups as it does in C" {
  loosest_first: List<Text> = ["|", "^", "&", "<< >>", "+ -", "* / %"]
  left_level = each(0..6)
  right_level = each(0..6)
  for left in loosest_first[left_level].words() {
    expect terms_of("~a {left} -b") == terms_of("(~a) {left} (0 - b)")
    for right in loosest_first[right_level].words() {
      grouped = if left_level >= right_level {
        "(a {left} b) {right} c"
      } else {
        "a {left} (b {right} c)"
      }

      expect terms_of("a {left} b {right} c") == terms_of(grouped)
    }
  }
}

test "each symbol stands for its own operation" {
  expect "| ^ & << >> + - * / %".words().map(symbol => answer("90 {symbol} 3")).join(" ")
    == "91 89 2 720 11 93 87 270 30 0"
}

test "a pick binds tighter than any operator, and its index is a calculation" {
  expect answer("-a[ten - 7] * a [a[2]]") == "-144"
  expect answer("a[10] + a[0x10]") == "356"
  expect answer("a[[01]]") == "an index has to be a number"
  expect answer("a[1") == "expected ']', but found the end of the file"
  expect answer("a[".repeat(5000)) == "this calculation is nested too deeply"
}
