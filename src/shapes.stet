// The pieces that one message has, in the order that they're sent. A layout's positions are those
// of its fields, and a shape's are those of the pieces, since a field may be sent many times.
import ./formulas { Coverage }
import ./layouts { Field, Layout }

// A field of the layout, and which of its items this is.
pub data Slot { item: Size, field: Size }

pub type Shape { pub readonly fields: List<Frozen<Field>>, pub readonly slots: List<Slot> }

pub fn Shape.new(fields: [Frozen<Field>]) -> Shape {
  claim identical(result.fields, fields)

  Shape { fields, slots: List.filled_by(fields.size, field => Slot { item: 0, field }) }
}

pub fn Shape.field_at(self, at: Size) -> read Frozen<Field> { @fields[@slots[at].field] }

pub fn Shape.name_at(self, at: Size) -> Text { @field_at(at).name }

// Returns how many pieces a field has.
pub fn Shape.count(self, _field: Size) -> Size { 1 }

pub fn Shape.position(self, field: Size, _item: Size) -> Size { field }

pub spec fn Shape.find(self, field: Size, _item: Size) -> Int? { field }

pub fn Shape.covered(self, coverage: Coverage, _item: Size) -> List<Size> { coverage.fields }

pub spec fn Shape.declared(self, fields: [Size], _item: Size) -> [Int] { fields }

// Returns every position, each after those that its value needs.
pub fn Shape.working_order(self, layout: Layout) -> List<Size> {
  var order = List<Size>()
  for field in layout.order {
    for item in 0..@count(field) { order.push(@position(field, item)) }
  }

  order
}
