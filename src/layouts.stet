// A message's fields, and an order in which their values can be worked out.
import ./escaping { Escapes }
import ./expressions { Expression }
import ./formulas { Formula, Input, Stage }
import ./named_values { NamedValues }
import ./names
import ./numbers { Format }
import ./ordering
import ./problems { Place, Problem }
import ./values { Value }

// A list is a field with no bytes, whose value is its number of items. The fields of its items come
// after all of the message's own, and each stands for that field in every item.
pub data Field {
  name: Text,
  place: Place,
  kind: Kind,
  list: Size?,  // the position of the list that it's in
  extent: Extent,
  pad: u8?,          // fills out bytes or text to a fixed size
  escapes: Escapes,  // A raw field has none.
  named_values: Frozen<NamedValues>,
  formula: Formula?,
  item_formulas: List<Formula?>,  // An item that has one here doesn't use `formula`.
  is_open: Bool,                  // whether a conversation may give it a value
  description: Text?,
}

pub type Kind = number(Format) | bytes | text | list

// How a receiver finds the end of a field.
pub type Extent =
  | fixed(Size)              // so many bytes, before escaping
  | counted(Formula, Stage)  // as many bytes or items as earlier fields say
  | until(List<u8>)          // up to where these bytes are first on the wire
  | rest                     // all that the later fields leave

pub fn Field.label(self) -> Text { names.in_any_item(@name) }

// Returns the field's size at a stage, if that doesn't depend on its value.
pub fn Field.constant_size(self, stage: Stage) -> Size? {
  :fixed(size) = @extent else return none
  if stage == :before or @escapes.is_empty() { size } else { none }
}

// Returns a list's number of items, if its layout gives that as a constant.
pub fn Field.constant_count(self) -> i128? {
  if @kind is :list and @extent is :counted(size, _) and size.constant() is some(:number(count)) {
    count
  } else {
    none
  }
}

pub fn Field.formula_for(self, item: Size) -> read Formula? {
  if @item_formulas.get(item) is some(some(formula)) { return formula }
  if @formula is some(formula) { formula } else { none }
}

// A field is a constant if a conversation can't give it a value, and its formula has no operand.
// Fails if such a formula has no answer. The formula's names needn't be bound yet.
pub fn constant_of<Operand>(formula: read Expression<Operand>?, is_open: Bool) -> Value? {
  if is_open { none } else { formula?.evaluate_alone() }
}

pub fn Field.constant(self, item: Size = 0) -> Value? { constant_of(@formula_for(item), @is_open) }

// Returns all that the field's value and size refer to.
pub fn Field.inputs(self) -> List<Input> {
  var inputs = List<Input>()
  if @formula is some(formula) { inputs.append(formula.operands()) }
  for given in @item_formulas {
    if given is some(formula) { inputs.append(formula.operands()) }
  }

  if @extent is :counted(size, _) { inputs.append(size.operands()) }
  inputs
}

// Returns the fields of a list's items, or the message's own if `list` is none. A layout keeps each
// such group together.
pub fn fields_in(list: Size?, fields: [Frozen<Field>]) -> [Frozen<Field>] {
  first = fields.find_where(field => field.list == list) else return []
  count = fields[first..].find_where(field => field.list != list) else fields.size - first
  fields[first..first + count]
}

// Returns the position of the list that a field is in, or else the field's own. The owners are sent
// in order, and so are the fields of each.
pub fn owner_of(at: Size, fields: [Frozen<Field>]) -> Size { fields[at].list else at }

// The fields are shared, since each message of a conversation has a layout of its own, in which
// the writer's values have become formulas.
pub type Layout { pub readonly fields: List<Frozen<Field>>, pub readonly order: List<Size> }
  // No layout is circular: each field can be worked out after all of those that it needs.
  claim is_workable(@order, @fields)

// Fails if a calculation is circular, and blames `place`.
pub fn Layout.new(message: Str, take fields: List<Frozen<Field>>, place: Place) -> Layout {
  claim if succeeds { identical(result.fields, fields) }

  // Only a circle is refused, and the refusal is made from exactly that circle's fields.
  claim if fails problem {
    any circle: List<Size> {
      is_circle(circle, fields) and problem == circular(message, circle, fields, place)
    }
  }

  order = ordering.sort(fields.map(field => needs(field, fields))) catch circle {
    fail circular(message, circle.items, fields, place)
  }

  Layout { fields, order }
}

fn circular(message: Str, circle: [Size], fields: [Frozen<Field>], place: Place) -> Problem {
  members = circle.map(at => fields[at].label())
  if members is [name] {
    return place.problem("circular calculation in {message}: {name} depends on itself")
  }

  others = members[1..].map(name => "{name}, which depends on ").join("")
  place.problem("circular calculation in {message}: {members[0]} depends on {others}{members[0]}")
}

fn needs(field: Field, fields: [Frozen<Field>]) -> List<Size> {
  claim every other: Size { result.has(other) == depends_on(field, other, fields) }

  var needed = List<Size>()
  if field.formula is some(formula) { needed.append(fields_read_by(formula, fields)) }
  for given in field.item_formulas {
    if given is some(formula) { needed.append(fields_read_by(formula, fields)) }
  }

  needed
}

// Returns the positions of the fields whose values a formula needs. A length doesn't need the value
// of a field whose size is constant, which is why it may cover itself.
pub fn fields_read_by(formula: Formula, fields: [Frozen<Field>]) -> List<Size> {
  claim every other: Size { result.has(other) == formula_reads(formula, other, fields) }

  formula.operands().flat_map(input => fields_read_by_input(input, fields))
}

fn fields_read_by_input(input: Input, fields: [Frozen<Field>]) -> List<Size> {
  claim every other: Size { result.has(other) == input_reads(input, other, fields) }

  match input {
    :field(at) if fields[at].list is some(list) => [at, list]
    :field(at) | :count(at) => [at]
    :checksum(_, _, coverage) => with_members(coverage.fields, fields)
    :length(coverage) => with_members(coverage.fields, fields)
      .filter(at => fields[at].constant_size(coverage.stage) is none)
    :index | :echoed_count(_) | :echo(_) | :next(_) => []
  }
}

// Follows each list with the fields of its items.
fn with_members(covered: [Size], fields: [Frozen<Field>]) -> List<Size> {
  claim every other: Size { result.has(other) == is_covered(other, covered, fields) }

  var all = List<Size>()
  for owner in covered {
    all.push(owner)
    if fields[owner].kind is not :list { continue }
    spec before = all
    for at, field in fields {
      invariant every other: Size {
        all.has(other) == (before.has(other) or (other < at and fields[other].list == owner))
      }

      if field.list == owner { all.push(at) }
    }
  }

  all
}

// These say when a field depends on another, and share no code with the ordering. If they left out
// a dependency, the proof that each field holds its formula's value would fail.
pub spec fn depends_on(field: Field, other: Size, fields: [Frozen<Field>]) -> Bool {
  (field.formula is some(formula) and formula_reads(formula, other, fields))
    or any given in field.item_formulas { given is some(own) and formula_reads(own, other, fields) }
}

pub spec fn formula_reads(formula: Formula, other: Size, fields: [Frozen<Field>]) -> Bool {
  any term in formula.terms {
    term is :operand(input) | :pick(input) and input_reads(input, other, fields)
  }
}

pub spec fn input_reads(input: Input, other: Size, fields: [Frozen<Field>]) -> Bool {
  match input {
    :field(at) => at == other or (fields.get(at) is some(field) and field.list == other)
    :count(list) => list == other
    :checksum(_, _, coverage) => is_covered(other, coverage.fields, fields)
    :length(coverage) => is_covered(other, coverage.fields, fields)
      and fields.get(other) is some(field)
      and size_can_vary(field, coverage.stage)
    :index | :echoed_count(_) | :echo(_) | :next(_) => false
  }
}

pub spec fn is_covered(other: Size, covered: [Size], fields: [Frozen<Field>]) -> Bool {
  covered.has(other)
    or (fields.get(other) is some(field)
      and field.list is some(list)
      and covered.has(list)
      and fields.get(list) is some(owner)
      and owner.kind is :list)
}

spec fn size_can_vary(field: Field, stage: Stage) -> Bool {
  field.extent is not :fixed(_) or (stage == :after and field.escapes.rules.size > 0)
}

spec fn is_workable(order: [Size], fields: [Frozen<Field>]) -> Bool {
  ordering.lists_each_once(order, fields.size) and every turn, at in order {
    every other: Size {
      if depends_on(fields[at], other, fields) {
        any earlier in 0..turn { order[earlier] == other }
      }
    }
  }
}

// Each of these fields depends on the next, and the last on the first.
spec fn is_circle(circle: [Size], fields: [Frozen<Field>]) -> Bool {
  circle.size > 0
    and ordering.has_no_repeats(circle)
    and (every at in circle { at < fields.size })
    and (every turn in 1..circle.size {
      depends_on(fields[circle[turn - 1]], circle[turn], fields)
    })
    and depends_on(fields[circle[circle.size - 1]], circle[0], fields)
}

// Every circle is refused.
pub proof fn no_layout_has_a_circle(layout: Layout, circle: [Size]) {
  claim not is_circle(circle, layout.fields)

  if is_circle(circle, layout.fields) {
    prove layout.order.has(circle[0])
    circle_is_never_reached(layout, circle, layout.order.size)
  }
}

proof fn circle_is_never_reached(layout: Layout, circle: [Size], turns: Int) {
  require is_circle(circle, layout.fields), 0 <= turns <= layout.order.size
  claim every turn in 0..turns { not circle.has(layout.order[turn]) }

  if turns > 0 {
    circle_is_never_reached(layout, circle, turns - 1)
    if circle.find(layout.order[turns - 1]) is some(at) {
      next = if at + 1 == circle.size { circle[0] } else { circle[at + 1] }
      prove depends_on(layout.fields[circle[at]], next, layout.fields)
    }
  }
}
