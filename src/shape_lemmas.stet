// The steps that the proofs about shapes need.
part of shapes

proof fn is_a_run(shape: Shape, field: Size, item: Size, start: Size, end: Size, size: Int) {
  require 0 <= size
  require every at in 0..size { shape.is_meant(at, field, item) == (start <= at < end) }
  claim range_list(0, size).filter(at => shape.is_meant(at, field, item))
    == range_list(start, min(end, size))

  if size > 0 { is_a_run(shape, field, item, start, end, size - 1) }
}

spec fn is_splice(
  shape: Shape,
  list: Size,
  count: Size,
  start: Size,
  end: Size,
  added: [Slot],
) -> Bool {
  list < shape.fields.size
    and shape.fields[list].kind is :list
    and start <= end <= shape.slots.size
    and are_items(added, list, shape.counts[list], count, shape.fields)
    and every at, slot in shape.slots {
      (at < start) == slot.is_before(Slot { owner: list, item: count, field: list + 1 })
        and (at < end) == (slot.owner <= list)
    }
}

proof fn splice_keeps_order(
  shape: Shape,
  list: Size,
  count: Size,
  start: Size,
  end: Size,
  added: [Slot],
) {
  require is_splice(shape, list, count, start, end, added)
  claim is_rising(shape.slots[..start] + added + shape.slots[end..])
}

proof fn splice_keeps_slots(
  shape: Shape,
  list: Size,
  count: Size,
  start: Size,
  end: Size,
  added: [Slot],
) {
  require is_splice(shape, list, count, start, end, added)
  claim every slot: Slot {
    (shape.slots[..start] + added + shape.slots[end..]).has(slot)
      == belongs(slot, shape.fields, shape.counts.with_item_at(list, count))
  }
}

pub proof fn same_for_every_item(shape: Shape, fields: [Size], item: Size) {
  require every at in fields { shape.fields.get(at) is some(field) and field.list is none }
  claim shape.declared(fields, item) == shape.declared(fields, 0)

  if fields.last() is some(last) {
    same_for_every_item(shape, fields[..fields.size - 1], item)
    prove every at: Int {
      shape.is_meant(at, last, item) == shape.is_meant(at, last, 0)
    }

    prove shape.meant_by(last, item) == shape.meant_by(last, 0)
  }
}

// A layout has one shape for each choice of counts.
pub proof fn counts_decide(one: Shape, other: Shape) {
  require identical(one.fields, other.fields)
  require every at, field in one.fields {
    if field.kind is :list { one.counts[at] == other.counts[at] }
  }

  claim identical(one, other)

  prove one.counts == other.counts
}

pub proof fn has_every_item(shape: Shape, field: Size, item: Size) {
  require field < shape.fields.size and item < shape.count(field)
  claim any slot in shape.slots { slot.field == field and slot.item == item }

  prove shape.slots.has(shape.slot(field, item))
}
