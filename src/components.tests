import random

const size = 9

fn random_graph(seed: u32) -> List<[Node; 6]> {
  var rng = random.new(seed), graph = List.filled(size, [no_node; 6])
  for _ in 0..rng.below(3 * size) {
    to = rng.below(size)
    graph[to][rng.below(6)] = Node((to + rng.between(1, size - 1)) % size)
  }

  graph
}

test "matches the transitive closure" (seed: u32) {
  graph = random_graph(seed)
  var leads = List.filled_by(size, a => graph.map(predecessors => predecessors.has(Node(a))))
  for via in 0..size {
    for a in 0..size {
      for b in 0..size {
        if leads[a][via] and leads[via][b] { leads[a][b] = true }
      }
    }
  }

  found = find(size, size, node => graph[node])
  for a in 0..size {
    tangle = found.tangle_of(Node(a))
    if tangle is some(number) { expect number < found.tangle_count }
    expect found.order.count(node => node == a) == Int(not leads[a][a])
    for b in 0..size {
      expect (tangle is not none and tangle == found.tangle_of(Node(b)))
        == (leads[a][b] and leads[b][a])
      if found.order.find(Node(a)) is some(i)
          and found.order.find(Node(b)) is some(j)
          and leads[a][b] {
        expect i < j
      }
    }
  }
}

fn only(node: Node) -> [Node; 6] { [node, no_node, no_node, no_node, no_node, no_node] }

test "only roots are listed, and they move only if they have to" {
  // 2 leads to 4, which isn't a root, and that leads to 1.
  graph = [only(no_node), only(4), only(no_node), only(no_node), only(2)]
  expect find(5, 4, node => graph[node]).order == [0, 2, 1, 3]
}

test "a path can be longer than the native stack" {
  found = find(200_000, 200_000, node => only((node + 1) % 200_000))
  expect found.tangle_count == 1 and found.order.is_empty()
}
