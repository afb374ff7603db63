// Which open call caused which, and the deadlines that they pass down.
import shared_state { Table, Visitor }
import ./protocol { CallId }

pub data Node {
  parent: CallId?,
  root: CallId,  // This names the call's tree.
  deadline: MonotonicTime,
  children: List<CallId> = [],
}

pub type Forest {
  pub readonly nodes: Table<CallId, Node> = Table(),
  pub readonly last_id: CallId = CallId(0),
}
  claim every id: CallId {
    if @nodes.has(id) { CallId(0) < id <= @last_id }
  }
  claim CallId(0) <= @last_id
  // A call never outlives its parent, and its deadline is never later.
  claim every id: CallId {
    if @nodes.get(id) is some(node) and node.parent is some(parent_id) {
      parent_id < id
        and @nodes.get(parent_id) is some(parent)
        and node.deadline <= parent.deadline
        and parent.children.has(id)
    }
  }
  // A call is in its parent's tree, and one with no parent names a tree of its own.
  claim every id: CallId {
    if @nodes.get(id) is some(node) {
      match node.parent {
        some(parent) => @nodes.get(parent)?.root == node.root
        none => node.root == id
      }
    }
  }
  // A call lists only its own children, and none twice.
  claim every id: CallId {
    if @nodes.get(id) is some(node) {
      has_no_repeats(node.children)
        and every child in node.children { @nodes.get(child)?.parent == id }
    }
  }
  // A call never changes its parent, its tree or its deadline.
  claim every method {
    every id: CallId {
      if (old @nodes).has(id) and @nodes.has(id) { is_unmoved(old self, self, id) }
    }
  }

pub spec fn has_no_repeats(ids: [CallId]) -> Bool {
  every j in 0..ids.size {
    every i in 0..j { ids[i] != ids[j] }
  }
}

// Whether `id` is an open call that is `top` or descends from it.
pub spec fn is_under(nodes: Table<CallId, Node>, id: CallId, top: CallId) -> Bool {
  decreases Int(id)

  node = nodes.get(id) else return false
  id == top
    or (node.parent is some(parent) and CallId(0) < parent < id and is_under(nodes, parent, top))
}

// Whether a call has the same parent, tree and deadline in both, or is in neither.
pub spec fn is_unmoved(before: Forest, after: Forest, id: CallId) -> Bool {
  match (before.nodes.get(id), after.nodes.get(id)) {
    (some(was), some(now)) =>
      now.parent == was.parent and now.root == was.root and now.deadline == was.deadline
    (none, none) => true
    else => false
  }
}

// A call's `root` is an open call with no parent, and it's the only such call that it descends
// from.
pub proof fn root_is_top(forest: Forest, id: CallId) {
  require forest.nodes.has(id)
  claim forest.nodes.get(forest.nodes.at(id).root) is some(root) and root.parent is none
  claim is_under(forest.nodes, id, forest.nodes.at(id).root)
  claim every top: CallId {
    if is_under(forest.nodes, id, top) { forest.nodes.get(top)?.root == forest.nodes.at(id).root }
  }

  decreases Int(id)

  if forest.nodes.at(id).parent is some(parent) { root_is_top(forest, parent) }
}

// A call with no children has no descendants.
pub proof fn leaf_is_alone(forest: Forest, leaf: CallId) {
  require forest.nodes.get(leaf)?.children.is_empty() == true
  claim every id: CallId { is_under(forest.nodes, id, leaf) == (id == leaf) } by {
    holds_descendants(forest.nodes, [leaf], leaf, id)
  }
}

pub fn Forest.new() -> Forest { Forest {} }

pub fn Forest.visit_tables(edit self, edit visitor: Visitor) { @nodes.visit(edit visitor) }

pub fn Forest.at(self, id: CallId) -> read Node { @nodes.at(id) }

pub fn Forest.roots(self) -> List<CallId> { @nodes.keys_where((_, node) => node.parent is none) }

// Opens a call. Its deadline is the one that was asked for, or its parent's if that is sooner.
pub fn Forest.add(edit self, parent: CallId?, deadline: MonotonicTime) -> CallId {
  claim not (old @nodes).has(result) and @nodes.has(result) and @nodes.at(result).parent == parent
  claim @nodes.at(result).deadline == match parent {
    some(parent_id) => min(deadline, (old @nodes).at(parent_id).deadline)
    none => deadline
  }

  claim every id: CallId { id == result or is_unmoved(old self, self, id) }

  // No id is used twice.
  claim old @last_id < result and result == @last_id

  id = CallId(Int(@last_id) + 1)
  var node = Node { parent, root: id, deadline }
  if parent is some(parent_id) {
    edit above = @nodes.at_to_edit(parent_id)
    above.children.push(id)
    node.root = above.root
    node.deadline = min(deadline, above.deadline)
  }

  @nodes.put(id, node)
  @last_id = id
  id
}

// Lists a call and its descendants, with parents before their children.
pub fn Forest.subtree(self, top: CallId) -> List<CallId> {
  require @nodes.has(top)
  claim has_no_repeats(result)
  claim every id: CallId { result.has(id) == is_under(@nodes, id, top) }

  var found: List<CallId> = [top], at = 0
  while at < found.size {
    // What has been found is part of the subtree, with no repeats.
    invariant 0 <= at <= found.size and found.has(top) and has_no_repeats(found)
    invariant every id in found { top <= id and is_under(@nodes, id, top) }
    invariant every id in found {
      id == top or (@nodes.get(id)?.parent is some(parent) and found[..at].has(parent))
    }

    invariant every id: CallId {
      if @nodes.get(id)?.parent is some(parent) and found[..at].has(parent) { found.has(id) }
    }

    children = @nodes.at(found[at]).children

    // Each call's children are added just once.
    prove not found[..at].has(found[at])

    // No other call lists them, and `top` isn't among them.
    prove every child in children { @nodes.get(child)?.parent == found[at] and top < child }

    // So they are all new.
    prove every child in children { not found.has(child) }
    found.extend(children)
    at += 1
  }

  prove every id: CallId {
    if is_under(@nodes, id, top) { found.has(id) }
  } by {
    holds_descendants(@nodes, found, top, id)
  }

  found
}

// A list that has `top`, and the children of all that it has, has every descendant of `top`.
proof fn holds_descendants(nodes: Table<CallId, Node>, ids: [CallId], top: CallId, id: CallId) {
  require ids.has(top)
  require every child: CallId {
    if nodes.get(child)?.parent is some(parent) and ids.has(parent) { ids.has(child) }
  }

  claim if is_under(nodes, id, top) { ids.has(id) }
  decreases Int(id)

  if nodes.get(id)?.parent is some(parent) and CallId(0) < parent < id {
    holds_descendants(nodes, ids, top, parent)
  }
}

// Removes a call and its descendants.
pub fn Forest.cut(edit self, top: CallId) {
  require @nodes.has(top)
  claim every id: CallId {
    @nodes.has(id) == ((old @nodes).has(id) and not is_under(old @nodes, id, top))
  }

  claim every id: CallId {
    is_under(old @nodes, id, top) or is_unmoved(old self, self, id)
  }

  claim @last_id == old @last_id

  parent = @nodes.at(top).parent
  doomed = @subtree(top)
  for at, id in doomed {
    invariant every other: CallId {
      if doomed[..at].has(other) {
        not @nodes.has(other)
      } else {
        identical(@nodes.get(other), (old @nodes).get(other))
      }
    }

    @nodes.remove(id)
  }

  if parent is some(parent_id) {
    @nodes.at_to_edit(parent_id).children.retain(id => id != top)
  }
}
