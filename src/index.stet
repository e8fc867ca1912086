// Finds the lists that hold an item, without going through them all.

pub type Index { pub readonly lists: ProofOnly<List<List<Size>>>, holders: Map<Size, List<Size>> }
  claim is_inverse(@holders, @lists)

spec fn is_inverse(holders: Map<Size, List<Size>>, lists: [List<Size>]) -> Bool {
  every item: Size {
    every at: Size {
      names(holders, item, at) == (at < lists.size and lists[at].has(item))
    }
  }
}

spec fn names(holders: Map<Size, List<Size>>, item: Size, at: Size) -> Bool {
  holders.get(item) is some(positions) and positions.has(at)
}

pub fn Index.of(lists: [List<Size>]) -> Index {
  claim result.lists == lists

  var holders = Map<Size, List<Size>>()
  for at, list in lists {
    invariant is_inverse(holders, lists[..at])

    add_holder(edit holders, list, at)
  }

  Index { lists: proof_only(lists), holders }
}

fn add_holder(edit holders: Map<Size, List<Size>>, list: [Size], position: Size) {
  claim every item: Size {
    every at: Size {
      names(holders, item, at)
        == (names(old holders, item, at) or (at == position and list.has(item)))
    }
  }

  for item in list { holders.get_or_insert(item, []).push(position) }
}

// The positions of the lists that hold any of these items, in order.
pub fn Index.holding(self, items: [Size]) -> List<Size> {
  claim every at: Size {
    result.has(at) == (at < @lists.size and any item in items { @lists[at].has(item) })
  }

  claim result.all_distinct(at => at)

  var found = List<Size>()
  for done, item in items {
    invariant every at: Size {
      found.has(at) == any each in items[..done] { names(@holders, each, at) }
    }

    if @holders.get(item) is some(positions) { found.extend(positions) }
  }

  found.sort()
  found.dedup()
  found
}

expect Index.of([[7, 8], [], [9], [5, 7]]).holding([5, 6, 7]) == [0, 3]
