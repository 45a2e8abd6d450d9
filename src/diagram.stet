// A reduced, ordered binary decision diagram. Formulas with the same meaning get the same id, so
// one that always holds is `yes`, and a subject that can't change the outcome is never tested.
import ./logic { Formula, Known, Subject, World, agree_on, holds }

part proofs/diagram

// An id is one of these two outcomes, or the index of a node.
pub const no = -2
pub const yes = -1

// A step works out one choice, and its memory is kept to the end. Counting them, and not seconds,
// gives the same result on any machine. The tables double at 2^22 entries, so this is just below.
pub const max_steps = 4_000_000
pub type Steps = Int where 0 <= it <= max_steps

pub data OutOfSteps {}

// Tests the subject at `level`. Its branches lead to lower levels.
data Node { level: Int, if_yes: Int, if_no: Int }

pub type Diagram {
  pub readonly steps_left: Steps,
  subjects: List<Subject> = [],
  levels: Map<Subject, Int> = Map(),
  nodes: List<Node> = [],
  ids: Map<Node, Int> = Map(),
  choices: Map<(Int, Int, Int), Int> = Map(),  // what `choose` has already worked out
}
  claim @choices.size + @steps_left <= max_steps
  claim every level, subject in @subjects { @levels.get(subject) == level }
  claim every subject, level in @levels {
    0 <= level < @subjects.size and @subjects[level] == subject
  }
  claim is_ordered(@nodes, @subjects.size)
  claim every id, node in @nodes { @ids.get(node) == id }
  claim every node, id in @ids { 0 <= id < @nodes.size and @nodes[id] == node }
  claim every key, id in @choices { is_choice(@nodes, @subjects, key.0, key.1, key.2, id) }

pub spec fn Diagram.has(self, id: Int) -> Bool { no <= id < @nodes.size }

// Whether following the world's answers from `id` leads to `yes`.
pub spec fn Diagram.value(self, id: Int, world: World) -> Bool {
  follow(@nodes, @subjects, id, world)
}

pub fn Diagram.new(steps_left: Steps) -> Diagram { Diagram { steps_left } }

// Returns the id of what's left of the formula once the known facts are filled in.
pub fn Diagram.add_formula(edit self, formula: Formula, known: Known) -> Int {
  claim if succeeds { @has(result) and grows(old self, self) }
  claim if succeeds {
    every world: World { @value(result, world) == holds(formula, known, world) }
  }

  match formula {
    :fact(subject) => {
      if known.get(subject) is some(value) {
        return if value { yes } else { no }
      }

      level = @add_subject(subject)
      @add_node(Node { level, if_yes: yes, if_no: no })
    }
    :opposite(inner) => {
      id = @add_formula(inner, known)
      @choose(id, no, yes)
    }
    :all_of(parts) => {
      var whole = yes
      for at, part in parts {
        invariant @has(whole) and grows(old self, self)
        invariant every world: World {
          @value(whole, world) == every done in parts[..at] { holds(done, known, world) }
        }

        id = @add_formula(part, known)
        whole = @choose(id, whole, no)
      }

      whole
    }
    :any_of(parts) => {
      var whole = no
      for at, part in parts {
        invariant @has(whole) and grows(old self, self)
        invariant every world: World {
          @value(whole, world) == any done in parts[..at] { holds(done, known, world) }
        }

        id = @add_formula(part, known)
        whole = @choose(id, yes, whole)
      }

      whole
    }
  }
}

// Returns the subjects that are tested on some path from the root.
pub fn Diagram.subjects_under(self, root: Int) -> Set<Subject> {
  proved require @has(root)

  claim root < 0 or not result.is_empty()
  claim every subject in result {
    any world: World {
      @value(root, world.answering(subject, true)) != @value(root, world.answering(subject, false))
    }
  }

  claim every a: World {
    every b: World {
      if agree_on(result, a, b) { @value(root, a) == @value(root, b) }
    }
  }

  var found = Set<Subject>(), reached = Set<Int>()
  reached.add(root)

  // A node comes after its branches, so one pass from the end reaches them all.
  for id in reverse 0..@nodes.size {
    invariant reached.has(root)
    invariant is_closed(@nodes, @subjects, reached, found, id)
    invariant every subject in found { tests(@nodes, @subjects, root, subject) }
    invariant every below in reached {
      every subject: Subject {
        if tests(@nodes, @subjects, below, subject) { tests(@nodes, @subjects, root, subject) }
      }
    }

    if not reached.has(id) { continue }
    node = @nodes[id]
    found.add(@subjects[node.level])
    reached.add(node.if_yes)
    reached.add(node.if_no)
  }

  prove root < 0 or found.has(@subjects[@nodes[root].level])
  prove every subject in found {
    any world: World {
      @value(root, world.answering(subject, true)) != @value(root, world.answering(subject, false))
    }
  } by {
    tested_subject_sways(self, root, subject)
  }

  prove every a: World {
    every b: World {
      if agree_on(found, a, b) { @value(root, a) == @value(root, b) }
    }
  } by {
    found_subjects_settle(self, reached, found, root, a, b)
  }

  found
}

// A new subject goes above all the others. That keeps subjects that are used together next to each
// other, and lets one more employer or property be added without rebuilding what's below it.
fn Diagram.add_subject(edit self, subject: Subject) -> Int {
  claim 0 <= result < @subjects.size and @subjects[result] == subject
  claim grows(old self, self)

  if @levels.get(subject) is some(level) { return level }

  @levels[subject] = @subjects.size
  @subjects.push(subject)
  proof all_ids_keep_their_meaning(old @nodes, old @subjects, @nodes, @subjects)
  @subjects.size - 1
}

fn Diagram.add_node(edit self, node: Node) -> Int {
  proved require @has(node.if_yes) and @has(node.if_no) and 0 <= node.level < @subjects.size
  proved require height(@nodes, node.if_yes) < node.level
    and height(@nodes, node.if_no) < node.level

  claim @has(result) and height(@nodes, result) <= node.level and grows(old self, self)
  claim every world: World {
    @value(result, world) == @value(
      if world.truths.has(@subjects[node.level]) { node.if_yes } else { node.if_no },
      world,
    )
  }

  if node.if_yes == node.if_no { return node.if_yes }
  if @ids.get(node) is some(id) { return id }

  @ids[node] = @nodes.size
  @nodes.push(node)
  proof all_ids_keep_their_meaning(old @nodes, old @subjects, @nodes, @subjects)
  @nodes.size - 1
}

// Returns the id of "if `condition` then `first`, else `second`".
fn Diagram.choose(edit self, condition: Int, first: Int, second: Int) -> Int {
  proved require @has(condition) and @has(first) and @has(second)

  claim if succeeds {
    is_choice(@nodes, @subjects, condition, first, second, result) and grows(old self, self)
  }

  if condition == yes or first == second { return first }
  if condition == no { return second }
  if @choices.get((condition, first, second)) is some(id) { return id }

  level = max(@level_of(condition), max(@level_of(first), @level_of(second)))
  a = @split(condition, level)
  b = @split(first, level)
  c = @split(second, level)
  if_yes = @choose(a.if_yes, b.if_yes, c.if_yes)
  if_no = @choose(a.if_no, b.if_no, c.if_no)
  id = @add_node(Node { level, if_yes, if_no })

  if @steps_left == 0 { fail OutOfSteps {} }
  @steps_left -= 1
  @choices[(condition, first, second)] = id
  id
}

fn Diagram.level_of(self, id: Int) -> Int {
  if id < 0 { -1 } else { @nodes[id].level }
}

// Returns where `id` leads for each answer to the subject at `level`, which it may not test.
fn Diagram.split(self, id: Int, level: Int) -> Node {
  if @level_of(id) == level { @nodes[id] } else { Node { level, if_yes: id, if_no: id } }
}
