// Finds the large numbers in part of a list, without looking at each of the others.

// A binary tree, in which node n is the larger of nodes 2n and 2n + 1. The second half is the list.
pub type Maxima { nodes: List<Size> }

pub fn Maxima.new(numbers: [Size]) -> Maxima {
  var nodes = numbers + numbers
  for node in reverse 1..numbers.size { nodes[node] = max(nodes[2 * node], nodes[2 * node + 1]) }
  Maxima { nodes }
}

pub fn Maxima.set(edit self, position: Size, number: Size) {
  var node = @nodes.size / 2 + position
  @nodes[node] = number
  while node > 1 {
    node /= 2
    @nodes[node] = max(@nodes[2 * node], @nodes[2 * node + 1])
  }
}

fn Maxima.add_above(self, limit: Size, node: Size, edit found: List<Size>) {
  if @nodes[node] <= limit { return }
  if node >= @nodes.size / 2 { return found.push(node - @nodes.size / 2) }

  @add_above(limit, 2 * node, edit found)
  @add_above(limit, 2 * node + 1, edit found)
}

// Returns the positions in `from..to` whose numbers are above the limit, in any order.
pub fn Maxima.above(self, limit: Size, from: Size, to: Size) -> List<Size> {
  var low = @nodes.size / 2 + from, high = @nodes.size / 2 + to, found = List<Size>()
  while low < high {
    if low % 2 == 1 { @add_above(limit, low, edit found) }
    if high % 2 == 1 { @add_above(limit, high - 1, edit found) }
    low = (low + 1) / 2
    high /= 2
  }

  found
}
