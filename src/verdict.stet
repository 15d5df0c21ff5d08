// Compares a function's bound with its target, and finds the lines that matter most.
import ./analysis { Analysis, LineCost }
import ./formula { Formula }
import ./growth
import ./symbols { Bound }
import ./term { Term }

// `missed` holds the bound's fastest terms that the target doesn't allow.
pub type Verdict = met | missed(List<Term>) | unknown

// Whether the target allows each positive term of `steps`.
pub spec fn keeps_to(steps: Formula, target: Formula) -> Bool {
  every each, coefficient in steps.terms {
    if coefficient.top.value() > 0 { growth.allows(target.terms.keys(), each) }
  }
}

pub fn judge(bound: Bound, target: Formula) -> Verdict {
  claim (result is :unknown) == (bound is :unknown(_))

  // A target is met exactly when it allows each term of the bound.
  claim if bound is :at_most(steps) { (result is :met) == keeps_to(steps, target) }

  // Nobody is told that they've missed it, except for terms of their bound that it doesn't allow.
  claim if result is :missed(excess) and bound is :at_most(steps) {
    excess.size > 0 and every each in excess {
      steps.weight(each).top > 0 and not growth.allows(target.terms.keys(), each)
    }
  }

  :at_most(steps) = bound else return :unknown
  refused = refused_terms(steps, target.terms.keys())
  excess = growth.fastest(refused.sorted_by(product => product.sort_key()))
  if excess.is_empty() { :met } else { :missed(excess) }
}

// Returns the positive terms that the target doesn't allow.
fn refused_terms(steps: Formula, target: [Term]) -> List<Term> {
  claim every each in result {
    steps.weight(each).top > 0 and not growth.allows(target, each)
  }

  claim every each, coefficient in steps.terms {
    if coefficient.top.value() > 0 { growth.allows(target, each) or result.has(each) }
  }

  var refused = List<Term>()
  for product, coefficient in steps.terms {
    if coefficient.sign() > 0 and not growth.is_allowed(product, target) { refused.push(product) }
  }

  refused
}

// Whether the function has no target, or is known to meet it.
pub fn passes(function: Analysis) -> Bool {
  claim if function.target is none { result }
  claim if function.target is some(target) {
    result == (function.total() is :at_most(steps) and keeps_to(steps, target))
  }

  // Nobody passes while one of their lines may take any number of steps.
  claim if result and function.target is not none {
    every cost in function.lines { cost.steps is :at_most(_) }
  }

  target = function.target else return true
  judge(function.total(), target) == :met
}

// Returns the numbers of the lines whose bounds add to this term of the total.
pub fn lines_producing(product: Term, lines: [LineCost]) -> List<Int> {
  claim result == lines.filter(cost => cost.weight(product).top > 0).map(cost => cost.line)

  lines
    .filter(cost => cost.steps is :at_most(steps) and steps.coefficient(product).sign() > 0)
    .map(cost => cost.line)
}

// Some line produces each term of a function's O(...).
pub proof fn each_rate_has_a_line(function: Analysis, product: Term) {
  claim if function.total() returns :at_most(steps)
      and growth.rate(steps) returns rate
      and rate.has(product) {
    any cost in function.lines { cost.weight(product).top > 0 }
  }
}
