// Finds the large numbers in part of a list, without looking at each of the others.

// A binary tree, in which node n is the larger of nodes 2n and 2n + 1. The second half is the list.
pub type Maxima { nodes: List<Size> }

pub fn Maxima.new(numbers: [Size]) -> Maxima {
  var nodes = numbers + numbers
  for node in reverse 1..numbers.size { nodes[node] = max(nodes[2 * node], nodes[2 * node + 1]) }
  Maxima { nodes }
}

// What one caller has found so far. For each node that it has entered, this has a bound on the
// numbers below it that haven't been found.
pub type Progress { rest: Map<Size, Size> = Map() }

pub fn Progress.new() -> Progress { Progress {} }

// Returns a bound on the numbers that are left below this node.
fn Maxima.find_under(
  self,
  node: Size,
  limit: Size,
  edit progress: Progress,
  edit found: List<Size>,
) -> ignorable Size {
  largest = progress.rest.get(node) else @nodes[node]
  if largest <= limit { return largest }

  rest = if node >= @nodes.size / 2 {
    found.push(node - @nodes.size / 2)
    0
  } else {
    left = @find_under(2 * node, limit, edit progress, edit found)
    max(left, @find_under(2 * node + 1, limit, edit progress, edit found))
  }

  progress.rest[node] = rest
  rest
}

// Returns the positions in `from..to` whose numbers are above the limit, in any order. It leaves
// out those that it has already returned with this `progress`.
pub fn Maxima.more_above(
  self,
  limit: Size,
  from: Size,
  to: Size,
  edit progress: Progress,
) -> List<Size> {
  var low = @nodes.size / 2 + from, high = @nodes.size / 2 + to, found = List<Size>()
  while low < high {
    if low % 2 == 1 { @find_under(low, limit, edit progress, edit found) }
    if high % 2 == 1 { @find_under(high - 1, limit, edit progress, edit found) }
    low = (low + 1) / 2
    high /= 2
  }

  found
}
