// Arithmetic on values. What an operand stands for is up to the caller.
import ./problems { Problem }
import ./tokens { Tokens }
import ./values { Value }
import ./worths { Worth, worth }

// Operators bind as they do in C.
pub table Operator | symbol: Str | precedence: Int {
  bit_or           | "|"         | 1
  bit_xor          | "^"         | 2
  bit_and          | "&"         | 3
  shift_left       | "<<"        | 4
  shift_right      | ">>"        | 4
  add              | "+"         | 5
  subtract         | "-"         | 5
  multiply         | "*"         | 6
  divide           | "/"         | 6
  modulo           | "%"         | 6
}

pub type Term<Operand> =
  | literal(Value)
  | operand(Operand)
  | pick(Operand)  // one of the operand's items, by the index that comes before this term
  | apply(Operator)

// The terms are in postfix order, so only parsing needs recursion.
pub type Expression<Operand> { pub readonly terms: List<Term<Operand>>, pub readonly source: Text }

// A calculation has no answer, or its answer doesn't suit its field.
pub data BadValue { reason: Text }

pub type Pick = known(Value) | unknown | missing(reason: Text)

// `parse_picked` reads what follows an operand's index, and returns the operand to pick from.
pub fn parse<Operand>(
  edit input: Tokens,
  parse_operand: fn(edit Tokens) -> Operand fails Problem,
  parse_picked: fn(edit Tokens, take Operand) -> Operand fails Problem,
) -> Expression<Operand> {
  start = input.position()
  var terms = List<Term<Operand>>()
  parse_above(0, edit input, edit terms, parse_operand, parse_picked) catch TooDeep(_) {
    fail input.place().problem("this calculation is nested too deeply")
  }

  Expression { terms, source: input.source_since(start) }
}

const prefix_precedence = 7

// Parses up to the first operator that binds no tighter than `precedence`.
fn parse_above<Operand>(
  precedence: Int,
  edit input: Tokens,
  edit terms: List<Term<Operand>>,
  parse_operand: fn(edit Tokens) -> Operand fails Problem,
  parse_picked: fn(edit Tokens, take Operand) -> Operand fails Problem,
) {
  max_depth 1000

  if input.eat("(") {
    parse_above(0, edit input, edit terms, parse_operand, parse_picked)
    input.skip(")")
  } else if eat_prefix(edit input) is some(minuend) {
    terms.push(:literal(:number(minuend)))
    parse_above(prefix_precedence, edit input, edit terms, parse_operand, parse_picked)
    terms.push(:apply(:subtract))
  } else if eat_literal(edit input) is some(value) {
    terms.push(:literal(value))
  } else {
    operand = parse_operand(edit input)
    if input.eat("[") {
      parse_above(0, edit input, edit terms, parse_operand, parse_picked)
      input.skip("]")
      terms.push(:pick(parse_picked(edit input, operand)))
    } else {
      terms.push(:operand(operand))
    }
  }

  loop {
    operator = Operator.all.first_where(it => it.symbol == input.peek().spelling) else return
    if operator.precedence <= precedence { return }
    input.advance()
    parse_above(operator.precedence, edit input, edit terms, parse_operand, parse_picked)
    terms.push(:apply(operator))
  }
}

// Both prefixes are subtractions: -x is 0 - x, and ~x is -1 - x. Returns what x is taken from.
fn eat_prefix(edit input: Tokens) -> Int? {
  if input.eat("-") { 0 } else if input.eat("~") { -1 } else { none }
}

fn eat_literal(edit input: Tokens) -> Value? {
  value: Value = match input.peek().kind {
    :number(number) => :number(number)
    :string(bytes) | :hex(bytes) => :bytes(bytes)
    :word | :symbol | :line_end | :file_end => return none
  }

  input.advance()
  value
}

pub fn Expression.of<Operand>(take terms: List<Term<Operand>>, source: Str) -> Expression<Operand> {
  Expression { terms, source }
}

pub fn Expression.literal<Operand>(value: Value, source: Str) -> Expression<Operand> {
  Expression { terms: [:literal(value)], source }
}

pub fn Expression.number<Operand>(number: i128) -> Expression<Operand> {
  Expression.literal(:number(number), "{number}")
}

pub fn Expression.operands<Operand: Copy>(self) -> List<Operand> {
  @terms.filter_map(term => if term is :operand(operand) | :pick(operand) {
    some(operand)
  } else {
    none
  })
}

// If the whole expression picks an item, returns what it picks from, and its index.
pub fn Expression.as_pick<Operand: Copy>(self) -> (Operand, Expression<Operand>)? {
  some(:pick(operand)) = @terms.last() else return none
  (operand, Expression { terms: @terms[..@terms.size - 1], source: @source })
}

// Returns none if it has an operand, or no answer.
pub fn Expression.constant<Operand>(self) -> Value? {
  @evaluate_alone() catch BadValue(_) { none }
}

// Returns none if it has an operand.
pub fn Expression.evaluate_alone<Operand>(self) -> Value? {
  @evaluate(_ => none, (_, _) => :unknown)
}

pub fn Expression.map<Operand, Other, E>(
  self,
  convert: fn(Operand) -> Other fails E,
) -> Expression<Other> {
  var terms = List<Term<Other>>()
  for term in @terms {
    terms.push(match term {
      :literal(value) => :literal(value)
      :operand(operand) => :operand(convert(operand))
      :pick(operand) => :pick(convert(operand))
      :apply(operator) => :apply(operator)
    })
  }

  Expression { terms, source: @source }
}

// Returns none if an operand's value is unknown.
pub fn Expression.evaluate<Operand>(
  self,
  value_of: fn(Operand) -> Value?,
  item_of: fn(Operand, i128) -> Pick,
) -> Value? {
  // Whatever the unknown operands turn out to be, the answer is exact, or else there isn't one.
  claim every operands: List<Worth?> {
    if @agrees(operands, value_of, item_of) and succeeds and result is some(value) {
      worths.of_terms(@terms, operands) == worth(value)
    }
  }

  claim every operands: List<Worth?> {
    if @agrees(operands, value_of, item_of) and fails { worths.of_terms(@terms, operands) is none }
  }

  claim if succeeds and result is none {
    any term in @terms {
      (term is :operand(operand) and value_of(operand) is none)
        or (term is :pick(items) and any index: i128 { item_of(items, index) is :unknown })
    }
  }

  var stack = List<Value>()
  for done, term in @terms {
    invariant every operands: List<Worth?> {
      if @agrees(operands, value_of, item_of) {
        worths.stack_after(done, @terms, operands) == stack.map(value => worth(value))
      }
    }

    match term {
      :literal(value) => stack.push(value)
      :operand(operand) => stack.push(try value_of(operand))
      :pick(operand) => {
        prove every operands: List<Worth?> {
          if @agrees(operands, value_of, item_of) {
            worths.stack_after(done + 1, @terms, operands)
              == worths.picked(operands[done], stack.map(value => worth(value)))
          }
        }

        :number(index) = pop_value(edit stack)
          else fail BadValue { reason: "an index has to be a number" }
        match take item_of(operand, index) {
          :known(value) => stack.push(value)
          :unknown => return none
          :missing(reason) => fail BadValue { reason }
        }
      }
      :apply(operator) => {
        prove every operands: List<Worth?> {
          if @agrees(operands, value_of, item_of) {
            worths.stack_after(done + 1, @terms, operands)
              == worths.applied(operator, stack.map(value => worth(value)))
          }
        }

        operator.apply_to_top(edit stack)
      }
    }
  }

  pop_value(edit stack)
}

// Each operand that's known has its worth in `operands`.
pub spec fn Expression.agrees<Operand>(
  self,
  operands: [Worth?],
  value_of: fn(Operand) -> Value?,
  item_of: fn(Operand, i128) -> Pick,
) -> Bool {
  operands.size == @terms.size
    and (every at, term in @terms {
      if term is :operand(operand) and value_of(operand) returns some(value) {
        operands[at] == worth(value)
      }
    })
    and every at, term in @terms {
      every index: i128 {
        if term is :pick(operand) and item_of(operand, index) returns picked {
          picked.agrees(worths.item(operands[at], index))
        }
      }
    }
}

pub spec fn Pick.agrees(self, exact: Worth?) -> Bool {
  match self {
    :known(value) => exact == worth(value)
    :unknown => true
    :missing(_) => exact is none
  }
}

fn Operator.apply_to_top(self, edit stack: List<Value>) {
  spec exact = worths.applied(self, (old stack).map(value => worth(value)))
  claim if succeeds { exact == stack.map(value => worth(value)) } else { exact is none }

  right = pop_value(edit stack)
  left = pop_value(edit stack)
  stack.push(@apply(left, right))
}

fn pop_value(edit stack: List<Value>) -> Value {
  stack.pop() else panic("the parser puts two values before each operator")
}

fn Operator.apply(self, take left: Value, take right: Value) -> Value {
  spec exact = worths.of_operation(self, worth(old left), worth(old right))
  claim if succeeds { exact == worth(result) } else { exact is none }

  match take (left, right) {
    (:number(a), :number(b)) => :number(@calculate(a, b))
    (:bytes(a), :bytes(b)) if self == :add => :bytes(a + b)
    _ if self == :add => fail BadValue { reason: "+ can't join a number to bytes" }
    else => fail BadValue { reason: "{@symbol} works on numbers, and not on bytes" }
  }
}

fn Operator.calculate(self, a: i128, b: i128) -> i128 {
  // Nothing is rounded or wrapped, and nothing that has an answer in 128 bits is refused.
  spec exact = worths.of_numbers(self, a, b)
  claim if succeeds { exact == result } else { exact is none }

  if @objection(a, b) is some(objection) {
    fail BadValue { reason: "{a} {@symbol} {b} {objection}" }
  }

  answer: i128? = match self {
    :bit_or => a | b
    :bit_xor => a ^ b
    :bit_and => a & b
    :shift_left => a.checked_mul(i128(1) << Int(b))
    :shift_right => a >> Int(b)
    :add => a.checked_add(b)
    :subtract => a.checked_sub(b)
    :multiply => a.checked_mul(b)
    :divide => a / b
    :modulo => a.floor_mod(b)
  }

  answer else fail BadValue { reason: "{a} {@symbol} {b} is too large" }
}

fn Operator.objection(self, a: i128, b: i128) -> Str? {
  match self {
    :shift_left | :shift_right if not 0 <= b <= 126 => "has a shift that isn't from 0 to 126"
    :divide | :modulo if b <= 0 => "has a divisor that isn't above 0"
    // Rounding would let a count of 16-bit words leave out an odd byte.
    :divide if a % b != 0 => "leaves a remainder"
    else => none
  }
}
