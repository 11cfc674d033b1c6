// Orders some numbered items so that each comes after those that it needs. The library's graph
// module does this too, but claims nothing about when it fails.

pub data Circle { items: List<Size> }

// A waiting item is on the search's path, and a placed one is in the order.
type Mark = unseen | waiting(depth: Size) | placed(turn: Size)

pub fn sort(needs: [List<Size>]) -> List<Size> fails Circle {
  claim if succeeds {
    lists_each_once(result, needs.size) and is_ordered(result, needs)
  }

  claim if fails circle { is_circle(circle.items, needs) }

  var marks = List.filled(needs.size, Mark.unseen), order = List<Size>()
  var met: List<Size> = List.filled(needs.size, 0)  // how many of each item's needs are placed
  for first in 0..needs.size {
    invariant marks.size == needs.size and agree(marks, [], order)
    invariant every item in 0..first { marks[item] is not :unseen }

    if marks[first] is not :unseen { continue }
    var path: List<Size> = [first]
    marks[first] = :waiting(0)
    while path.last() is some(item) {
      invariant marks.size == needs.size and agree(marks, path, order) and is_chain(path, needs)
      invariant is_ordered(order, needs) and are_met(met, needs, marks)

      if needs[item].get(met[item]) is some(needed) {
        match marks[needed] {
          :placed(_) => met[item] += 1
          :waiting(depth) => fail Circle { items: path[depth..] }
          :unseen => {
            marks[needed] = :waiting(path.size)
            path.push(needed)
          }
        }
      } else {
        marks[item] = :placed(order.size)
        order.push(item)
        path.truncate(path.size - 1)
      }
    }
  }

  order
}

pub spec fn lists_each_once(order: [Size], count: Int) -> Bool {
  has_no_repeats(order) and (every item in order { item < count }) and every item in 0..count {
    any turn in 0..order.size { order[turn] == item }
  }
}

pub spec fn has_no_repeats(items: [Size]) -> Bool {
  every later in 0..items.size {
    every earlier in 0..later { items[earlier] != items[later] }
  }
}

spec fn is_ordered(order: [Size], needs: [List<Size>]) -> Bool {
  every turn, item in order {
    item < needs.size and every needed in needs[item] {
      any earlier in 0..turn { order[earlier] == needed }
    }
  }
}

spec fn is_circle(items: [Size], needs: [List<Size>]) -> Bool {
  items.size > 0
    and has_no_repeats(items)
    and is_chain(items, needs)
    and needs[items[items.size - 1]].has(items[0])
}

// Each item needs the next.
spec fn is_chain(items: [Size], needs: [List<Size>]) -> Bool {
  (every item in items { item < needs.size })
    and every at in 1..items.size { needs[items[at - 1]].has(items[at]) }
}

spec fn agree(marks: [Mark], path: [Size], order: [Size]) -> Bool {
  (every depth, item in path {
    item < marks.size and marks[item] is :waiting(at) and at == depth
  })
    and (every turn, item in order {
      item < marks.size and marks[item] is :placed(at) and at == turn
    })
    and every item, mark in marks {
      match mark {
        :unseen => true
        :waiting(depth) => depth < path.size and path[depth] == item
        :placed(turn) => turn < order.size and order[turn] == item
      }
    }
}

spec fn are_met(met: [Size], needs: [List<Size>], marks: [Mark]) -> Bool {
  met.size == needs.size and every item, of_item in needs {
    every at, needed in of_item {
      if at < met[item] { needed < marks.size and marks[needed] is :placed(_) }
    }
  }
}
