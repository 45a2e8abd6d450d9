// What a diagram means, and why its operations keep that meaning.
part of diagram

spec fn height(nodes: [Node], id: Int) -> Int {
  if 0 <= id < nodes.size { nodes[id].level } else { -1 }
}

// Each node has two different branches, which are earlier and lower than it.
spec fn is_ordered(nodes: [Node], level_count: Int) -> Bool {
  every id, node in nodes {
    0 <= node.level < level_count
      and node.if_yes != node.if_no
      and no <= node.if_yes < id
      and no <= node.if_no < id
      and height(nodes, node.if_yes) < node.level
      and height(nodes, node.if_no) < node.level
  }
}

spec fn follow(nodes: [Node], subjects: [Subject], id: Int, world: World) -> Bool {
  decreases id + 2

  if not (0 <= id < nodes.size) { return id == yes }
  node = nodes[id]
  if not (0 <= node.level < subjects.size) { return false }
  next = if world.truths.has(subjects[node.level]) { node.if_yes } else { node.if_no }
  no <= next < id and follow(nodes, subjects, next, world)
}

// `id` means "if `condition` then `first`, else `second`", and is no higher than they are.
spec fn is_choice(
  nodes: [Node],
  subjects: [Subject],
  condition: Int,
  first: Int,
  second: Int,
  id: Int,
) -> Bool {
  no <= condition < nodes.size
    and no <= first < nodes.size
    and no <= second < nodes.size
    and no <= id < nodes.size
    and height(nodes, id)
      <= max(height(nodes, condition), max(height(nodes, first), height(nodes, second)))
    and every world: World {
      follow(nodes, subjects, id, world)
        == if follow(nodes, subjects, condition, world) {
          follow(nodes, subjects, first, world)
        } else {
          follow(nodes, subjects, second, world)
        }
    }
}

// Every id and level of `before` means the same in `after`.
spec fn grows(before: Diagram, after: Diagram) -> Bool {
  before.nodes.is_prefix_of(after.nodes)
    and before.subjects.is_prefix_of(after.subjects)
    and every world: World {
      every id in no..before.nodes.size {
        follow(after.nodes, after.subjects, id, world)
          == follow(before.nodes, before.subjects, id, world)
      }
    }
}

proof fn keeps_its_meaning(
  nodes: [Node],
  subjects: [Subject],
  more_nodes: [Node],
  more_subjects: [Subject],
  id: Int,
  world: World,
) {
  require is_ordered(nodes, subjects.size), no <= id < nodes.size
  require nodes.is_prefix_of(more_nodes), subjects.is_prefix_of(more_subjects)
  decreases id + 2

  claim follow(more_nodes, more_subjects, id, world) == follow(nodes, subjects, id, world)

  if id >= 0 {
    keeps_its_meaning(nodes, subjects, more_nodes, more_subjects, nodes[id].if_yes, world)
    keeps_its_meaning(nodes, subjects, more_nodes, more_subjects, nodes[id].if_no, world)
  }
}

proof fn all_ids_keep_their_meaning(
  nodes: [Node],
  subjects: [Subject],
  more_nodes: [Node],
  more_subjects: [Subject],
) {
  require is_ordered(nodes, subjects.size)
  require nodes.is_prefix_of(more_nodes), subjects.is_prefix_of(more_subjects)

  claim every world: World {
    every id in no..nodes.size {
      follow(more_nodes, more_subjects, id, world) == follow(nodes, subjects, id, world)
    }
  }

  prove every world: World {
    every id in no..nodes.size {
      follow(more_nodes, more_subjects, id, world) == follow(nodes, subjects, id, world)
    }
  } by {
    keeps_its_meaning(nodes, subjects, more_nodes, more_subjects, id, world)
  }
}
