// An incident's consequences, as a tree of the shares that began with it.
import ./day { Day }
import ./trace { ShareId, Trace }

// `parent` is a position in the list of nodes. `branch_seconds` includes all that's below this one.
pub data Node { share: ShareId, parent: Size?, depth: Int, branch_seconds: Int }

// Whether the node is one of the incident's shares, and hangs from the node of that share's parent.
pub spec fn Node.fits(self, trace: Trace, incident: Size, before: [Node]) -> Bool {
  share = trace.find(@share) else return false
  share.incident == incident
    and if @parent is some(parent) {
      parent < before.size
        and share.parent == before[parent].share
        and @depth == before[parent].depth + 1
    } else {
      share.parent is none and @depth == 0
    }
}

// Returns the nodes depth first, with each one's children in the order that they happened. It's a
// list, and doesn't recurse, because a queue of trains can make it thousands deep.
pub fn consequences(day: Day, trace: Trace, incident: Size) -> List<Node> {
  claim every index, node in result { node.fits(trace, incident, result[..index]) }

  var children = Map<ShareId?, List<ShareId>>()
  for point in day.losses() {
    for index, share in trace.shares[point] {
      if share.incident == incident {
        children.get_or_insert(share.parent, []).push(ShareId { point, index })
      }
    }
  }

  prove every parent, ids in children, id in ids {
    trace.find(id) is some(share) and share.incident == incident and share.parent == parent
  }

  var nodes = List<Node>(), pending = List<Node>()
  loop {
    invariant every index, node in nodes { node.fits(trace, incident, nodes[..index]) }
    invariant every node in pending { node.fits(trace, incident, nodes) }

    parent: Size? = if nodes.is_empty() { none } else { nodes.size - 1 }
    depth = nodes.last().map(node => node.depth + 1) else 0
    if children.get(nodes.last()?.share) is some(ids) {
      for share in reverse ids {
        pending.push(Node { share, parent, depth, branch_seconds: trace.share(share).seconds })
      }
    }

    nodes.push(pending.pop() else break)
  }

  for index in reverse 0..nodes.size {
    invariant every each, node in nodes { node.fits(trace, incident, nodes[..each]) }

    if nodes[index].parent is some(parent) {
      nodes[parent].branch_seconds += nodes[index].branch_seconds
    }
  }

  nodes
}
