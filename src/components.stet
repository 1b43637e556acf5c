// Sorts a directed graph and finds its cycles in one pass, by Tarjan's algorithm. A tangle is a
// strongly connected component of two or more nodes, so each cycle lies within one tangle.

pub type Node = u32

// Fills the places of a node that has fewer than six predecessors.
pub const no_node: Node = u32.max_value()

// A node's state is `unseen`, then its position on the stack counting from 1, and at last either
// `untangled` or a number just below that for its tangle. So a finished node's state is above every
// position, and taking a minimum ignores it without a branch.
const unseen: u32 = 0
const untangled: u32 = u32.max_value()

pub type Components {
  // The roots that aren't in tangles, each after all that leads to it.
  pub readonly order: List<Node>,
  pub readonly tangle_count: u32,
  states: List<u32>,
}

// Numbers the tangles from 0. The node has to be a root, or lead to one.
pub fn Components.tangle_of(self, node: Node) -> u32? {
  if @states[node] == untangled { none } else { untangled - 1 - @states[node] }
}

type Visit { node: Node, lowest: u32 }

// Visits the nodes below `root_count`, and all that lead to them. The roots stay in the order of
// their numbers, except where one has to be brought forward. No node may be its own predecessor.
pub fn find(node_count: u32, root_count: u32, predecessors: fn(Node) -> [Node; 6]) -> Components {
  require root_count <= node_count < no_node

  // One more state stands for no_node.
  var states = List.filled(Int(node_count) + 1, unseen)
  states[node_count] = untangled

  var order = List<Node>(), tangle_count = u32(0)
  var stack = List<Node>(), path = List<Visit>()
  for root in 0..root_count {
    if states[root] != unseen { continue }
    var node = Node(root)
    stack.push(node)
    var lowest = u32(1)
    states[node] = lowest
    loop {
      var next = no_node
      for predecessor in predecessors(node) {
        state = states[min(predecessor, node_count)]
        if state == unseen { next = predecessor } else { lowest = min(lowest, state) }
      }

      if next != no_node {
        path.push(Visit { node, lowest })
        node = next
        stack.push(node)
        lowest = u32(stack.size)
        states[node] = lowest
        continue
      }

      // If nothing that leads here is lower on the stack, the rest of the stack is a component.
      if lowest == states[node] {
        if lowest == stack.size {
          states[node] = untangled
          if node < root_count { order.push(node) }
        } else {
          tangle_count += 1
          for member in stack[lowest - 1..] { states[member] = untangled - tangle_count }
        }

        stack.truncate(lowest - 1)
      }

      parent = path.pop() else break
      node = parent.node
      lowest = min(lowest, parent.lowest)
    }
  }

  Components { order, tangle_count, states }
}
