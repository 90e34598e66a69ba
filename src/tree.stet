// An incident's consequences, as a tree of the shares that began with it.
part proofs/tree

import ./day { Day }
import ./loss { ShareId }
import ./trace { Trace, elapsed }

// `parent` is a position in the list of nodes. `branch_seconds` includes all that's below this one.
pub data Node { share: ShareId, parent: Size?, depth: Int, branch_seconds: Int }

type Children = Map<ShareId?, List<ShareId>>

pub spec fn has_node(nodes: [Node], id: ShareId) -> Bool {
  any node in nodes { node.share == id }
}

spec fn has_no_repeat(nodes: [Node]) -> Bool {
  every later in 0..nodes.size, earlier in 0..later { nodes[earlier].share != nodes[later].share }
}

// Whether the node is one of the incident's shares, and hangs from the node of that share's parent.
pub spec fn Node.fits(self, trace: Trace, incident: Size, before: [Node]) -> Bool {
  share = trace.find(@share) else return false
  share.incident == incident
    and if @parent is some(parent) {
      parent < before.size
        and share.parent == before[parent].share
        and @depth == before[parent].depth + 1
    } else {
      share.parent is none and @depth == 0
    }
}

// Returns the nodes depth first, with each one's children in the order that they happened. It's a
// list, and doesn't recurse, because a queue of trains can make it thousands deep.
pub fn consequences(day: Day, trace: Trace, incident: Size) -> List<Node> {
  proved require trace.explains(day)
  claim every index, node in result { node.fits(trace, incident, result[..index]) }

  // Each of the incident's shares is there just once.
  claim every id: ShareId {
    if trace.find(id)?.incident == incident { has_node(result, id) }
  }

  claim has_no_repeat(result)

  children = children_by_parent(day, trace, incident)
  var nodes = List<Node>(), pending = List<Node>()
  loop {
    invariant every node in pending { node.fits(trace, incident, nodes) }
    invariant has_no_repeat(nodes), has_no_repeat(pending)
    invariant every node in pending { not has_node(nodes, node.share) }

    // All the nodes but the last have had their children added.
    invariant every id: ShareId {
      (has_node(nodes, id) or has_node(pending, id))
        == (nodes.size > 0 and is_child(trace, incident, nodes[..nodes.size - 1], id))
    }

    add_children(trace, incident, children, nodes, edit pending)
    nodes.push(pending.pop() else break)
  }

  prove every id: ShareId {
    if trace.find(id)?.incident == incident { has_node(nodes, id) }
  } by {
    is_reached(day, trace, incident, nodes, id)
  }

  add_up_branches(edit nodes)
  nodes
}

// Returns the incident's shares by their parents, in the order that they happened.
fn children_by_parent(day: Day, trace: Trace, incident: Size) -> Children {
  proved require trace.explains(day)
  claim are_children(result, trace, incident)

  var children = Children()
  losses = day.losses()
  for done, point in losses {
    invariant lists_only_children(children, trace, incident)
    invariant every id: ShareId {
      is_listed(children, trace, id)
        == (trace.find(id)?.incident == incident and losses[..done].has(id.point))
    }

    prove not losses[..done].has(point)
    for index, share in trace.losses[point].shares {
      invariant lists_only_children(children, trace, incident)
      invariant every id: ShareId {
        is_listed(children, trace, id)
          == (trace.find(id)?.incident == incident
            and (losses[..done].has(id.point) or (id.point == point and id.index < index)))
      }

      if share.incident == incident {
        children.get_or_insert(share.parent, []).push(ShareId { point, index })
      }
    }
  }

  children
}

// Adds the last node's children, or the roots if there's no node yet, so that the first is on top.
fn add_children(
  trace: Trace,
  incident: Size,
  children: Children,
  nodes: [Node],
  edit pending: List<Node>,
) {
  proved require are_children(children, trace, incident)
  spec added = (old pending).size
  claim (old pending).is_prefix_of(pending) and has_no_repeat(pending[added..])
  claim every node in pending[added..] { node.fits(trace, incident, nodes) }
  claim every id: ShareId {
    has_node(pending[added..], id)
      == (trace.find(id) is some(share)
        and share.incident == incident
        and share.parent == nodes.last()?.share)
  }

  ids = children.get(nodes.last()?.share) else return
  parent: Size? = if nodes.is_empty() { none } else { nodes.size - 1 }
  depth = nodes.last().map(node => node.depth + 1) else 0
  pending.append(ids.reversed()
    .map(share => Node { share, parent, depth, branch_seconds: trace.share(share).seconds }))
}

fn add_up_branches(edit nodes: List<Node>) {
  claim nodes.size == (old nodes).size
  claim every index, node in nodes {
    node == Node { ..(old nodes)[index], branch_seconds: node.branch_seconds }
  }

  for index in reverse 0..nodes.size {
    if nodes[index].parent is some(parent) {
      nodes[parent].branch_seconds += nodes[index].branch_seconds
    }
  }
}
