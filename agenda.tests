type Few = u32 where it < 4
type Step = put(Few, Few) | pop

test "each node that was put comes out once, at its latest priority" (steps: List<Step>) {
  var agenda = Agenda(4), model = Map<Node, u32>()
  for step in steps {
    match step {
      :put(node, priority) => {
        agenda.put(node, priority)
        model[node] = priority
      }
      :pop => {
        highest = model.values().max()
        if agenda.pop() is some((node, priority)) {
          expect highest == priority and model.swap_remove(node) == highest
        } else {
          expect model.is_empty()
        }
      }
    }
  }
}

test "nodes of one priority come out in the order that they were put" {
  var agenda = Agenda(3)
  for node in [u32(2), 0, 1, 2] { agenda.put(node, 5) }
  for node in [u32(2), 0, 1] { expect agenda.pop() == (node, 5) }
  expect agenda.pop() is none
}
