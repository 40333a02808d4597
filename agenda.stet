// A queue of nodes, highest priority first, and then first come, first served. Priorities are
// little more than counts of neighbors, so there's a bucket for each.

import ./network { Node }

// A node may also be in buckets that it has since moved from, and is skipped there.
// No bucket from top on has any nodes.
pub type Agenda { priorities: List<u32?>, buckets: List<Deque<Node>> = [], top: Size = 0 }
  claim are_in_buckets(@priorities, @buckets, @top)

spec fn are_in_buckets(priorities: [u32?], buckets: [Deque<Node>], top: Int) -> Bool {
  every node: Node {
    if priorities.get(node) is some(some(priority)) {
      priority < top and priority < buckets.size and buckets[priority].items().has(node)
    }
  }
}

pub spec fn Agenda.has(self, node: Node) -> Bool {
  opaque
  @priorities.get(node) is some(some(_))
}

// How many more turns the nodes could take, if each came back at the next priority down.
pub spec fn Agenda.turns(self) -> Int {
  opaque

  claim result >= 0

  @priorities.sum(slot => if slot is some(priority) { Int(priority) + 1 } else { 0 })
}

pub fn Agenda.new(node_count: Size) -> Agenda {
  Agenda { priorities: List<u32?>.filled(node_count, none) }
}

// Adds a node, or changes its priority if it's already waiting.
pub fn Agenda.put(edit self, node: Node, priority: u32) {
  claim every other: Node { @has(other) == (other == node or (old self).has(other)) }
  claim @turns() <= (old self).turns() + priority + 1

  if @priorities[node] == priority { return }
  @priorities[node] = priority
  while @buckets.size <= priority { @buckets.push(Deque()) }

  @buckets[priority].push_back(node)
  @top = max(@top, Int(priority) + 1)
}

// Removes the next node, and returns it with its priority.
pub fn Agenda.pop(edit self) -> (Node, u32)? {
  claim every other: Node {
    @has(other) == (result?.0 != other and (old self).has(other))
  }

  claim if result is some((_, priority)) {
    @turns() == (old self).turns() - priority - 1
  } else {
    every other: Node { not @has(other) }
  }

  while @top > 0 {
    priority = u32(@top - 1)
    while @buckets[priority].pop_front() is some(node) {
      if @priorities[node] == priority {
        @priorities[node] = none
        return (node, priority)
      }
    }

    @top -= 1
  }

  none
}
