// A message's fields, and an order in which their values can be worked out.
import graph
import ./escaping { Escapes }
import ./formulas { Formula, Input, Stage }
import ./named_values { NamedValues }
import ./numbers { Format }
import ./problems { Place, Problem }

pub data Field {
  name: Text,
  place: Place,
  kind: Kind,
  extent: Extent,
  escapes: Escapes,  // A raw field has none.
  named_values: Frozen<NamedValues>,
  formula: Formula?,
  is_open: Bool,  // whether a conversation may give it a value
  description: Text?,
}

pub type Kind = number(Format) | bytes | text

// How a receiver finds the end of a field.
pub type Extent =
  | fixed(Size)              // so many bytes, before escaping
  | counted(Formula, Stage)  // as many bytes as earlier fields say
  | until(List<u8>)          // up to where these bytes are first on the wire
  | rest                     // all that the later fields leave

// Returns the field's size at a stage, if that doesn't depend on its value.
pub fn Field.constant_size(self, stage: Stage) -> Size? {
  :fixed(size) = @extent else return none
  if stage == :before or @escapes.is_empty() { size } else { none }
}

// Returns all that the field's value and size refer to.
pub fn Field.inputs(self) -> List<Input> {
  var inputs = List<Input>()
  if @formula is some(formula) { inputs.append(formula.operands()) }
  if @extent is :counted(size, _) { inputs.append(size.operands()) }
  inputs
}

// The fields are shared, since each message of a conversation has a layout of its own, in which
// the writer's values have become formulas.
pub type Layout { pub readonly fields: List<Frozen<Field>>, pub readonly order: List<u32> }
  // No layout is circular: each field can be worked out after all of those that it needs.
  claim every at in 0..@fields.size {
    any turn in 0..@order.size { @order[turn] == at }
  }
  claim every turn, at in @order {
    at < @fields.size and every needed in needs(@fields[at], @fields) {
      any earlier in 0..turn { @order[earlier] == needed }
    }
  }

// Fails if a calculation is circular, and blames `place`.
pub fn Layout.new(message: Str, take fields: List<Frozen<Field>>, place: Place) -> Layout {
  order = dependency_order(fields.map(field => needs(field, fields))) catch cycle {
    fail circular(message, cycle.nodes.map(at => fields[at].name), place)
  }

  Layout { fields, order }
}

fn dependency_order(needs_of: [List<Int>]) -> List<u32> {
  claim if succeeds {
    every at in 0..needs_of.size {
      any turn in 0..result.size { result[turn] == at }
    }
  }

  claim if succeeds {
    every turn, at in result {
      at < needs_of.size and every needed in needs_of[at] {
        any earlier in 0..turn { result[earlier] == needed }
      }
    }
  }

  var edges = List<(Int, Int)>()
  for at, all_needed in needs_of {
    invariant every done in 0..at {
      every needed in needs_of[done] { edges.has((done, needed)) }
    }

    edges.append(all_needed.map(needed => (at, needed)))
  }

  dependencies = graph.Graph.from_edges(needs_of.size, edges)
    else panic("a formula is bound to the fields of its own message")
  dependencies.reverse_toposort()
}

fn circular(message: Str, names: [Text], place: Place) -> Problem {
  if names is [name] {
    return place.problem("circular calculation in {message}: {name} depends on itself")
  }

  others = names[1..].map(name => "{name}, which depends on ").join("")
  place.problem("circular calculation in {message}: {names[0]} depends on {others}{names[0]}")
}

fn needs(field: Field, fields: [Frozen<Field>]) -> List<Int> {
  if field.formula is some(formula) { fields_read_by(formula, fields) } else { [] }
}

// Returns the positions of the fields whose values a formula needs. A length doesn't need the value
// of a field whose size is constant, which is why it may cover itself.
pub fn fields_read_by(formula: Formula, fields: [Frozen<Field>]) -> List<Int> {
  var needed = List<Int>()
  for input in formula.operands() {
    match input {
      :field(at) => needed.push(at)
      :checksum(_, _, coverage) => for at in coverage.fields { needed.push(at) }
      :length(coverage) => for at in coverage.fields {
        if fields[at].constant_size(coverage.stage) is none { needed.push(at) }
      }
      :echo(_) | :next(_) => {}
    }
  }

  needed
}
