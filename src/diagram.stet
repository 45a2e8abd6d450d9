// A reduced, ordered binary decision diagram. Formulas with the same meaning get the same id, so
// one that always holds is `yes`, and a subject that can't change the outcome is never tested.
import ./logic { Formula, Known, Subject }

// An id is one of these two outcomes, or the index of a node.
pub const no = -2
pub const yes = -1

// Tests the subject at `level`. Its branches lead to lower levels.
data Node { level: Int, if_yes: Int, if_no: Int }

pub type Diagram {
  subjects: List<Subject> = [],
  levels: Map<Subject, Int> = Map(),
  nodes: List<Node> = [],
  ids: Map<Node, Int> = Map(),
  choices: Map<(Int, Int, Int), Int> = Map(),  // what `choose` has already worked out
}

pub fn Diagram.new() -> Diagram { Diagram {} }

// Returns the id of what's left of the formula once the known facts are filled in.
pub fn Diagram.add_formula(edit self, formula: Formula, known: Known) -> Int {
  match formula {
    :fact(subject) => {
      if known.get(subject) is some(value) {
        return if value { yes } else { no }
      }

      level = @add_subject(subject)
      @add_node(Node { level, if_yes: yes, if_no: no })
    }
    :opposite(inner) => {
      id = @add_formula(inner, known)
      @choose(id, no, yes)
    }
    :all_of(parts) => {
      var whole = yes
      for part in parts {
        id = @add_formula(part, known)
        whole = @choose(id, whole, no)
      }

      whole
    }
    :any_of(parts) => {
      var whole = no
      for part in parts {
        id = @add_formula(part, known)
        whole = @choose(id, yes, whole)
      }

      whole
    }
  }
}

// Returns the subjects that are tested on some path from the root.
pub fn Diagram.subjects_under(self, root: Int) -> Set<Subject> {
  var found = Set<Subject>(), reached = Set<Int>()
  reached.add(root)

  // A node comes after its branches, so one pass from the end reaches them all.
  for id in reverse 0..@nodes.size {
    if not reached.has(id) { continue }
    node = @nodes[id]
    found.add(@subjects[node.level])
    reached.add(node.if_yes)
    reached.add(node.if_no)
  }

  found
}

// A new subject goes above all the others. That keeps subjects that are used together next to each
// other, and lets one more employer or property be added without rebuilding what's below it.
fn Diagram.add_subject(edit self, subject: Subject) -> Int {
  if @levels.get(subject) is some(level) { return level }

  @levels[subject] = @subjects.size
  @subjects.push(subject)
  @subjects.size - 1
}

fn Diagram.add_node(edit self, node: Node) -> Int {
  if node.if_yes == node.if_no { return node.if_yes }
  if @ids.get(node) is some(id) { return id }

  @ids[node] = @nodes.size
  @nodes.push(node)
  @nodes.size - 1
}

// Returns the id of "if `condition` then `first`, else `second`".
fn Diagram.choose(edit self, condition: Int, first: Int, second: Int) -> Int {
  if condition == yes or first == second { return first }
  if condition == no { return second }
  if @choices.get((condition, first, second)) is some(id) { return id }

  level = max(@level_of(condition), max(@level_of(first), @level_of(second)))
  a = @split(condition, level)
  b = @split(first, level)
  c = @split(second, level)
  if_yes = @choose(a.if_yes, b.if_yes, c.if_yes)
  if_no = @choose(a.if_no, b.if_no, c.if_no)
  id = @add_node(Node { level, if_yes, if_no })
  @choices[(condition, first, second)] = id
  id
}

fn Diagram.level_of(self, id: Int) -> Int {
  if id < 0 { -1 } else { @nodes[id].level }
}

// Returns where `id` leads for each answer to the subject at `level`, which it may not test.
fn Diagram.split(self, id: Int, level: Int) -> Node {
  if @level_of(id) == level { @nodes[id] } else { Node { level, if_yes: id, if_no: id } }
}
