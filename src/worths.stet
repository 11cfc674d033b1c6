// What a calculation is worth, by REFERENCE.md's rules and in exact arithmetic. Only claims use
// this.
import ./expressions { Operator, Term }
import ./values { Value }

// A value with no limit on its size, or the items that a pick chooses among.
pub spec type Worth = number(Int) | bytes(List<u8>) | items(List<Value?>)

pub spec fn worth(value: Value) -> Worth {
  match value {
    :number(number) => :number(number)
    :bytes(bytes) => :bytes(bytes)
  }
}

// `operands` has an item for each term, which is only read if that term is an operand or a pick.
pub spec fn of_terms<Operand>(terms: [Term<Operand>], operands: [Worth?]) -> Worth? {
  (try stack_after(terms.size, terms, operands)).last()
}

pub spec fn stack_after<Operand>(
  count: Int,
  terms: [Term<Operand>],
  operands: [Worth?],
) -> [Worth]? {
  if count <= 0 { return some([]) }

  stack = try stack_after(count - 1, terms, operands)
  match try terms.get(count - 1) {
    :literal(value) => stack + [worth(value)]
    :operand(_) => stack + [try try operands.get(count - 1)]
    :pick(_) => picked(try operands.get(count - 1), stack)
    :apply(operator) => applied(operator, stack)
  }
}

pub spec fn picked(list: Worth?, stack: [Worth]) -> [Worth]? {
  :number(index) = try stack.last() else return none
  stack[..stack.size - 1] + [try item(list, index)]
}

pub spec fn item(list: Worth?, index: Int) -> Worth? {
  :items(items) = try list else return none
  worth(try try items.get(index))
}

pub spec fn applied(operator: Operator, stack: [Worth]) -> [Worth]? {
  if stack.size < 2 { return none }

  left = stack.size - 2
  stack[..left] + [try of_operation(operator, stack[left], stack[left + 1])]
}

pub spec fn of_operation(operator: Operator, left: Worth, right: Worth) -> Worth? {
  match (left, right) {
    (:number(a), :number(b)) => :number(try of_numbers(operator, a, b))
    (:bytes(a), :bytes(b)) if operator == :add => :bytes(a + b)
    else => none
  }
}

pub spec fn of_numbers(operator: Operator, a: Int, b: Int) -> Int? {
  opaque
  if not fits(a) or not fits(b) { return none }

  answer: Int = match operator {
    :bit_or => a | b
    :bit_xor => a ^ b
    :bit_and => a & b
    :shift_left if 0 <= b <= 126 => a * (1 << b)
    :shift_right if 0 <= b <= 126 => a >> b
    :add => a + b
    :subtract => a - b
    :multiply => a * b
    :divide if b > 0 and a / b * b == a => a / b
    :modulo if b > 0 => if a % b < 0 { a % b + b } else { a % b }
    else => return none
  }

  if fits(answer) { answer } else { none }
}

spec fn fits(number: Int) -> Bool { -(1 << 127) <= number < (1 << 127) }

// Once a part of a calculation has no answer, nor has the whole.
pub proof fn no_answer_spreads<Operand>(count: Int, terms: [Term<Operand>], operands: [Worth?]) {
  about stack_after(count, terms, operands)
  claim if 0 <= count <= terms.size and stack_after(count, terms, operands) is none {
    stack_after(terms.size, terms, operands) is none
  }

  decreases terms.size - count

  if 0 <= count < terms.size { no_answer_spreads(count + 1, terms, operands) }
}
