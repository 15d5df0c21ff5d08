// Compares a function's bound with its target, and finds the lines that matter most.
import ./analysis { Analysis, LineCost }
import ./formula { Formula }
import ./growth { within }
import ./symbols { Bound }
import ./term { Term }

// `missed` holds the bound's fastest terms that the target doesn't allow.
pub type Verdict = met | missed(List<Term>) | unknown

pub fn judge(bound: Bound, target: Formula) -> Verdict {
  claim (result is :unknown) == (bound is :unknown(_))

  // Nobody is told that they've met the target while any term of their bound outgrows it.
  claim if result is :met and bound is :at_most(steps) {
    every each, coefficient in steps.terms {
      if coefficient.top.value() > 0 {
        any allowed, _ in target.terms { within(each, allowed) }
      }
    }
  }

  // Nobody is told that they've missed it, except for terms of their bound that are within none of
  // its own.
  claim if result is :missed(excess) and bound is :at_most(steps) {
    excess.size > 0 and every each in excess {
      steps.terms.has(each) and every allowed, _ in target.terms { not within(each, allowed) }
    }
  }

  :at_most(steps) = bound else return :unknown
  excess = growth.beyond(growth.rate(steps), target.terms.keys())
  if excess.is_empty() { :met } else { :missed(excess) }
}

// Whether the function has no target, or is known to meet it.
pub fn passes(function: Analysis) -> Bool {
  target = function.target else return true
  judge(function.total(), target) == :met
}

// Returns the numbers of the lines whose bounds add to this term of the total.
pub fn lines_producing(product: Term, lines: [LineCost]) -> List<Int> {
  lines
    .filter(cost => cost.steps is :at_most(steps) and steps.coefficient(product).sign() > 0)
    .map(cost => cost.line)
}
