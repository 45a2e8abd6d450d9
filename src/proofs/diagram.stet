// What a diagram means, and why its operations keep that meaning.
part of diagram

spec fn height(nodes: [Node], id: Int) -> Int {
  if 0 <= id < nodes.size { nodes[id].level } else { -1 }
}

// Each node has two different branches, which are earlier and lower than it.
spec fn is_ordered(nodes: [Node], level_count: Int) -> Bool {
  every id, node in nodes {
    0 <= node.level < level_count
      and node.if_yes != node.if_no
      and no <= node.if_yes < id
      and no <= node.if_no < id
      and height(nodes, node.if_yes) < node.level
      and height(nodes, node.if_no) < node.level
  }
}

spec fn follow(nodes: [Node], subjects: [Subject], id: Int, world: World) -> Bool {
  decreases id + 2

  if not (0 <= id < nodes.size) { return id == yes }
  node = nodes[id]
  if not (0 <= node.level < subjects.size) { return false }
  next = if world.truths.has(subjects[node.level]) { node.if_yes } else { node.if_no }
  no <= next < id and follow(nodes, subjects, next, world)
}

// `id` means "if `condition` then `first`, else `second`", and is no higher than they are.
spec fn is_choice(
  nodes: [Node],
  subjects: [Subject],
  condition: Int,
  first: Int,
  second: Int,
  id: Int,
) -> Bool {
  no <= condition < nodes.size
    and no <= first < nodes.size
    and no <= second < nodes.size
    and no <= id < nodes.size
    and height(nodes, id)
      <= max(height(nodes, condition), max(height(nodes, first), height(nodes, second)))
    and every world: World {
      follow(nodes, subjects, id, world)
        == if follow(nodes, subjects, condition, world) {
          follow(nodes, subjects, first, world)
        } else {
          follow(nodes, subjects, second, world)
        }
    }
}

// Every id and level of `before` means the same in `after`.
spec fn grows(before: Diagram, after: Diagram) -> Bool {
  before.nodes.is_prefix_of(after.nodes)
    and before.subjects.is_prefix_of(after.subjects)
    and every world: World {
      every id in no..before.nodes.size {
        follow(after.nodes, after.subjects, id, world)
          == follow(before.nodes, before.subjects, id, world)
      }
    }
}

proof fn all_ids_keep_their_meaning(
  nodes: [Node],
  subjects: [Subject],
  more_nodes: [Node],
  more_subjects: [Subject],
) {
  require is_ordered(nodes, subjects.size)
  require nodes.is_prefix_of(more_nodes), subjects.is_prefix_of(more_subjects)

  claim every world: World {
    every id in no..nodes.size {
      follow(more_nodes, more_subjects, id, world) == follow(nodes, subjects, id, world)
    }
  }
}

// Some path from `id` tests this subject.
spec fn tests(nodes: [Node], subjects: [Subject], id: Int, subject: Subject) -> Bool {
  decreases id + 2

  if not (0 <= id < nodes.size) { return false }
  node = nodes[id]
  subjects.get(node.level) == subject
    or (no <= node.if_yes < id and tests(nodes, subjects, node.if_yes, subject))
    or (no <= node.if_no < id and tests(nodes, subjects, node.if_no, subject))
}

// Each reached node from `start` on has had its subject found and its branches reached.
spec fn is_closed(
  nodes: [Node],
  subjects: [Subject],
  reached: Set<Int>,
  found: Set<Subject>,
  start: Int,
) -> Bool {
  every id, node in nodes {
    if id >= start and reached.has(id) {
      0 <= node.level < subjects.size
        and found.has(subjects[node.level])
        and reached.has(node.if_yes)
        and reached.has(node.if_no)
    }
  }
}

proof fn found_subjects_settle(
  graph: Diagram,
  reached: Set<Int>,
  found: Set<Subject>,
  id: Int,
  a: World,
  b: World,
) {
  require is_closed(graph.nodes, graph.subjects, reached, found, 0), graph.has(id), reached.has(id)
  decreases id + 2

  claim if agree_on(found, a, b) { graph.value(id, a) == graph.value(id, b) }

  if id >= 0 {
    found_subjects_settle(graph, reached, found, graph.nodes[id].if_yes, a, b)
    found_subjects_settle(graph, reached, found, graph.nodes[id].if_no, a, b)
  }
}

// A node ignores the subjects above it, so the worlds may differ at `level`.
proof fn ignores_higher(graph: Diagram, id: Int, level: Int, a: World, b: World) {
  require graph.has(id), height(graph.nodes, id) < level < graph.subjects.size
  require every subject: Subject {
    subject == graph.subjects[level] or a.truths.has(subject) == b.truths.has(subject)
  }

  decreases id + 2

  claim graph.value(id, a) == graph.value(id, b)

  if id >= 0 {
    ignores_higher(graph, graph.nodes[id].if_yes, level, a, b)
    ignores_higher(graph, graph.nodes[id].if_no, level, a, b)
  }
}

spec fn branch(graph: Diagram, id: Int, level: Int, answer: Bool) -> Int {
  if not (0 <= id < graph.nodes.size) or graph.nodes[id].level != level { return id }
  if answer { graph.nodes[id].if_yes } else { graph.nodes[id].if_no }
}

proof fn answer_takes_branch(graph: Diagram, id: Int, level: Int, answer: Bool, world: World) {
  require graph.has(id), height(graph.nodes, id) <= level, 0 <= level < graph.subjects.size

  claim graph.value(id, world.answering(graph.subjects[level], answer))
    == graph.value(branch(graph, id, level, answer), world)

  answered = world.answering(graph.subjects[level], answer)
  ignores_higher(graph, branch(graph, id, level, answer), level, world, answered)
}

// No two ids mean the same, since no node is stored twice and none has equal branches.
proof fn ids_differ(graph: Diagram, a: Int, b: Int) {
  require graph.has(a), graph.has(b), a != b
  decreases a + b + 4

  claim any world: World { graph.value(a, world) != graph.value(b, world) }

  level = max(height(graph.nodes, a), height(graph.nodes, b))
  if level < 0 {
    prove graph.value(a, World { truths: SpecSet() }) != graph.value(b, World { truths: SpecSet() })
  } else {
    answer = branch(graph, a, level, true) != branch(graph, b, level, true)
    next_a = branch(graph, a, level, answer)
    next_b = branch(graph, b, level, answer)
    ids_differ(graph, next_a, next_b)
    prove every world: World {
      if graph.value(next_a, world) != graph.value(next_b, world) {
        any other: World { graph.value(a, other) != graph.value(b, other) }
      }
    } by {
      answer_takes_branch(graph, a, level, answer, world)
      answer_takes_branch(graph, b, level, answer, world)  // The same answer steers both.
    }
  }
}

spec fn is_swayed(graph: Diagram, id: Int, subject: Subject, world: World) -> Bool {
  graph.value(id, world.answering(subject, true))
    != graph.value(id, world.answering(subject, false))
}

proof fn tested_subject_sways(graph: Diagram, id: Int, subject: Subject) {
  require graph.has(id), tests(graph.nodes, graph.subjects, id, subject)
  decreases id + 2

  claim any world: World { is_swayed(graph, id, subject, world) }

  node = graph.nodes[id]
  top = graph.subjects[node.level]
  if top == subject {
    ids_differ(graph, node.if_yes, node.if_no)
    prove every world: World {
      if graph.value(node.if_yes, world) != graph.value(node.if_no, world) {
        is_swayed(graph, id, subject, world)
      }
    } by {
      answer_takes_branch(graph, id, node.level, true, world)
      answer_takes_branch(graph, id, node.level, false, world)
    }
  } else {
    answer = tests(graph.nodes, graph.subjects, node.if_yes, subject)
    next = branch(graph, id, node.level, answer)
    tested_subject_sways(graph, next, subject)
    prove every world: World {
      if is_swayed(graph, next, subject, world) {
        is_swayed(graph, id, subject, world.answering(top, answer))
      }
    } by {
      steered = world.answering(top, answer)
      ignores_higher(
        graph,
        next,
        node.level,
        world.answering(subject, true),
        steered.answering(subject, true),
      )
      ignores_higher(
        graph,
        next,
        node.level,
        world.answering(subject, false),
        steered.answering(subject, false),
      )
    }
  }
}
