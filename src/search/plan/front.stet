// A set of payments, which can quickly tell whether one of them is as high as another in every
// layer. It's a k-d tree, in which each node knows the most that any below it has been paid.
import ../../cover { max_layers }
import ../per_layer { PerLayer }

// The nodes after `higher` were paid more than this one by the layer for its depth.
data Node { most: PerLayer, lower: Size? = none, higher: Size? = none }

pub type Front {
  layer_count: Size,
  pub readonly members: List<PerLayer> = [],
  nodes: List<Node> = [],        // one for each member
  to_visit: List<Size> = [],     // This is only kept to save allocating it.
  pub readonly visits: Int = 0,  // a measure of the work so far
}

pub fn Front.new(layer_count: Size) -> Front {
  claim result.members.is_empty()

  Front { layer_count }
}

pub fn Front.matches_or_beats(edit self, paid: PerLayer) -> Bool {
  claim @members == old @members
  claim if result {
    any member in @members {
      every i in 0..max_layers { member[i] >= paid[i] }
    }
  }

  @to_visit.clear()
  if not @nodes.is_empty() { @to_visit.push(0) }
  while @to_visit.pop() is some(at) {
    @visits += 1
    node = @nodes[at]
    if any i in 0..@layer_count { node.most[i] < paid[i] } { continue }
    if every i in 0..max_layers { @members[at][i] >= paid[i] } { return true }
    if node.lower is some(lower) { @to_visit.push(lower) }
    if node.higher is some(higher) { @to_visit.push(higher) }
  }

  false
}

pub fn Front.add(edit self, paid: PerLayer) {
  claim @members == old @members + [paid]

  added = @nodes.size
  @members.push(paid)
  @nodes.push(Node { most: paid })

  var at = 0, layer = 0
  while at != added {
    @visits += 1
    edit node = @nodes[at]
    for i in 0..@layer_count { node.most[i] = max(node.most[i], paid[i]) }

    edit child = if paid[layer] > @members[at][layer] { node.higher } else { node.lower }
    at = child else added
    child = at
    layer = if layer + 1 < @layer_count { layer + 1 } else { 0 }
  }
}
