// Facts about counting guests, which only the proofs use.
import ./guest { GuestId }

// If each of the ids is in the lists once, and nothing else is, the lists' sizes add up.
pub proof fn sizes_add_up(lists: [List<GuestId>], ids: [GuestId]) {
  require every id in ids {
    ids.count_of(id) == 1 and lists.sum(list => list.count_of(id)) == 1
  }

  require every list in lists {
    every id in list { ids.has(id) }
  }

  claim lists.sum(list => list.size) == ids.size

  prove every list in lists { list.size == ids.sum(id => list.count_of(id)) } by {
    prove every a in list {
      ids.sum(b => if a == b { 1 } else { 0 }) == 1
    } by {
      count_as_sum(ids, a)
    }

    sum_by_rows_or_columns(
      list,
      ids,
      (a, b) => if a == b { 1 } else { 0 },
      _ => 1,
      id => list.count_of(id),
    )
  }

  sum_by_rows_or_columns(lists, ids, (list, id) => list.count_of(id), list => list.size, _ => 1)
}

proof fn count_as_sum(ids: [GuestId], id: GuestId) {
  claim ids.count_of(id) == ids.sum(other => if id == other { 1 } else { 0 })
}

pub proof fn unseated_are_the_rest<A, B>(guests: Map<GuestId, A>, seats: Map<GuestId, B>) {
  require every id, _ in seats { guests.has(id) }
  claim guests.keys().filter(id => not seats.has(id)).size + seats.size == guests.size

  seated = guests.keys().filter(id => seats.has(id))
  prove every id: GuestId {
    seated.count_of(id) == if seats.has(id) { 1 } else { 0 }
  }

  prove every id: GuestId {
    seats.keys().count_of(id) == if seats.has(id) { 1 } else { 0 }
  }

  permutation_size(seated, seats.keys())
}

// If no item is repeated, and no position is, those positions pick each item at most once.
pub proof fn picks_once<T: Exact>(items: [T], positions: [Size], picked: [T]) {
  require every item in items { items.count_of(item) == 1 }
  require every at in positions { at < items.size and positions.count_of(at) == 1 }
  require picked.size == positions.size,
    every i, at in positions { identical(picked[i], items[at]) }
  claim every item in picked { picked.count_of(item) == 1 }
}
