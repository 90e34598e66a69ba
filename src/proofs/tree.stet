// Why a tree has each of its incident's shares once.
part of tree

spec fn is_listed(children: Children, trace: Trace, id: ShareId) -> Bool {
  trace.find(id) is some(share) and children.get(share.parent) is some(ids) and ids.has(id)
}

spec fn lists_only_children(children: Children, trace: Trace, incident: Size) -> Bool {
  every parent, ids in children, index, id in ids {
    trace.find(id) is some(share)
      and share.incident == incident
      and share.parent == parent
      and every earlier in 0..index { ids[earlier] != id }
  }
}

spec fn are_children(children: Children, trace: Trace, incident: Size) -> Bool {
  lists_only_children(children, trace, incident) and every id: ShareId {
    if trace.find(id)?.incident == incident { is_listed(children, trace, id) }
  }
}

// Whether it's one of the incident's shares, and a root or a child of one of these nodes.
spec fn is_child(trace: Trace, incident: Size, nodes: [Node], id: ShareId) -> Bool {
  share = trace.find(id) else return false
  share.incident == incident
    and if share.parent is some(parent) { has_node(nodes, parent) } else { true }
}

proof fn is_reached(day: Day, trace: Trace, incident: Size, nodes: [Node], id: ShareId) {
  require trace.explains(day), trace.find(id)?.incident == incident
  require every each: ShareId {
    if is_child(trace, incident, nodes, each) { has_node(nodes, each) }
  }

  decreases (elapsed(day, id.point), trace.order.turn(id.point), id.point, id.index)
  claim has_node(nodes, id)

  if trace.find(id)?.parent is some(parent) { is_reached(day, trace, incident, nodes, parent) }
}
