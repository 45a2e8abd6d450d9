// The limit on the work for one client, which each document and each `unless` has to itself.
import ./diagram { Steps }
import ./logic { Formula, Known, Verdict }

// Working out this part of the rules exactly would take too many steps.
pub data TooTangled<Rule> { rule: Rule }

// All of a rule's items, reasons and carried-over facts draw on the same steps, or thousands of
// them could each take the limit.
pub type Budget<Rule: Key + Copy + Owned> { limit: Steps, steps_left: Map<Rule, Steps> = Map() }

pub fn Budget.new(limit: Steps) -> Budget<Rule> { Budget { limit } }

pub fn Budget.decide(edit self, rule: Rule, formula: Formula, known: Known) -> Verdict {
  edit steps_left = @steps_left.get_or_insert(rule, @limit)
  logic.decide(formula, known, edit steps_left) catch diagram.OutOfSteps(_) {
    fail TooTangled { rule }
  }
}
