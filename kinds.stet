// Numbers the kinds of the nodes, so that they're quick to compare.

import ./network { Node }

pub type Kind = u32

// If all the nodes are of one kind, as when the caller gives none, nothing is stored.
pub type Kinds { of_nodes: List<Kind> = [] }

// Takes the caller's kind for each node, in order.
pub fn Kinds.new<Given: Key + Copy + Owned>(given: [Given]) -> Kinds {
  claim every a: Node {
    every b: Node {
      max(a, b) >= given.size or result.are_same(a, b) == (given[a] == given[b])
    }
  }

  if given.all(each => each == given[0]) { return Kinds {} }
  Kinds { of_nodes: numbered(given) }
}

fn numbered<Given: Key + Copy + Owned>(given: [Given]) -> List<Kind> {
  claim result.size == given.size
  claim every a in 0..given.size {
    every b in 0..given.size { (result[a] == result[b]) == (given[a] == given[b]) }
  }

  var seen = Set<Given>(), numbers = List<Kind>()
  for at, each in given {
    invariant numbers.size == at and every i in 0..at { seen.position(given[i]) == Int(numbers[i]) }

    numbers.push(u32(seen.position(each) else seen.size))
    seen.add(each)
  }

  numbers
}

pub fn Kinds.of(self, node: Node) -> Kind {
  if @of_nodes.is_empty() { 0 } else { @of_nodes[node] }
}

pub fn Kinds.are_same(self, a: Node, b: Node) -> Bool { @of(a) == @of(b) }
