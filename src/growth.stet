// Compares how fast terms grow, when all their symbols are large.
import ./formula { Formula }
import ./meaning/rational { Rational }
import ./term { Factor, Symbol, Term }

// An exponential outgrows every power, and a power outgrows every logarithm.
spec fn no_faster(a: Factor, b: Factor) -> Bool {
  left = a.base.top.value() * b.base.bottom.value()
  right = b.base.top.value() * a.base.bottom.value()
  degree_gap = 100 * (b.power - a.power) + b.hundredths - a.hundredths
  left < right or (left == right and (degree_gap > 0 or (degree_gap == 0 and a.logs <= b.logs)))
}

// Whether `slow` is O(`fast`). A term holds only factors that grow, so each needs its match.
pub spec fn within(slow: Term, fast: Term) -> Bool {
  every a in slow.factors {
    any b in fast.factors { a.symbol == b.symbol and no_faster(a, b) }
  }
}

fn is_no_faster(a: Factor, b: Factor) -> Bool {
  claim result == no_faster(a, b)

  if a.base.is_below(b.base) { return true }
  if b.base.is_below(a.base) { return false }
  (a.power, a.hundredths, a.logs) <= (b.power, b.hundredths, b.logs)
}

pub fn is_within(slow: Term, fast: Term) -> Bool {
  claim result == within(slow, fast)

  slow.factors.all(a => fast.factors.any(b => a.symbol == b.symbol and is_no_faster(a, b)))
}

pub proof fn within_is_transitive(a: Term, b: Term, c: Term) {
  claim if within(a, b) and within(b, c) { within(a, c) }
}

spec fn base_of_all(factors: [Factor]) -> Rational {
  last = factors.last() else return rational.whole(1)
  base_of_all(factors[..factors.size - 1]).mul(last.base.value())
}

// Whether the factors' product would grow no faster than `b`, if they all had its symbol.
spec fn together_no_faster(factors: [Factor], b: Factor) -> Bool {
  base = base_of_all(factors)
  degree_gap = 100 * b.power + b.hundredths - factors.sum(a => 100 * a.power + a.hundredths)
  not b.base.value().at_most(base)
    or (base.at_most(b.base.value())
      and (degree_gap > 0 or (degree_gap == 0 and factors.sum(a => a.logs) <= b.logs)))
}

// A target allows a term that's within one of its own. It also allows a term with several sizes, if
// that's so with each of them in turn in place of all the others. One of those sizes is the
// largest, so n m is at most n^2 or m^2.
pub spec fn allows(target: [Term], product: Term) -> Bool {
  (any allowed in target { within(product, allowed) })
    or (product.factors.size > 1 and every a in product.factors {
      any allowed in target {
        any b in allowed.factors {
          a.symbol == b.symbol and together_no_faster(product.factors, b)
        }
      }
    })
}

// Returns the term with this symbol in place of each of its own.
fn in_one_size(product: Term, symbol: Symbol) -> Factor {
  claim result.base.value() == base_of_all(product.factors)
  claim 100 * result.power + result.hundredths
    == product.factors.sum(a => 100 * a.power + a.hundredths)
  claim result.logs == product.factors.sum(a => a.logs)

  var all = Factor { symbol }
  for done, factor in product.factors {
    invariant all.base.value() == base_of_all(product.factors[..done])

    all = all.mul(factor)
  }

  all
}

fn is_together_no_faster(product: Term, b: Factor) -> Bool {
  claim result == together_no_faster(product.factors, b)

  is_no_faster(in_one_size(product, b.symbol), b)
}

pub fn is_allowed(product: Term, target: [Term]) -> Bool {
  claim result == allows(target, product)

  target.any(allowed => is_within(product, allowed))
    or (product.factors.size > 1 and product.factors.all(a => target.any(allowed => {
      allowed.factors.any(b => a.symbol == b.symbol and is_together_no_faster(product, b))
    })))
}

// Whether no term is within another, as n is in O(n^2 + n).
pub spec fn has_no_spare_term(terms: [Term]) -> Bool {
  every j in 0..terms.size {
    every i in 0..j {
      not within(terms[i], terms[j]) and not within(terms[j], terms[i])
    }
  }
}

// Returns the terms that no other outgrows. There can be several, as in n^2 + n m.
pub fn fastest(terms: [Term]) -> List<Term> {
  // A rate of growth leaves out nothing that outgrows it, and makes nothing up.
  claim every each in terms {
    any kept in result { within(each, kept) }
  }

  claim every kept in result { terms.has(kept) }

  // It keeps nothing that another term outgrows, and nothing twice.
  claim every kept in result {
    every each in terms {
      if within(kept, each) { within(each, kept) }
    }
  }

  claim has_no_spare_term(result)

  var leaders = List<Term>()
  for at, candidate in terms {
    // A leader is only dropped for a candidate that outgrows it, so no earlier term is left
    // uncovered.
    invariant every each in terms[..at] {
      any kept in leaders { within(each, kept) }
    }

    invariant has_no_spare_term(leaders)

    if leaders.any(leader => is_within(candidate, leader)) { continue }

    // Whatever a dropped leader covered, the candidate covers.
    prove every each in terms[..at] {
      every kept in leaders {
        if within(each, kept) and within(kept, candidate) { within(each, candidate) }
      }
    } by {
      within_is_transitive(each, kept, candidate)
    }

    leaders.retain(leader => not is_within(leader, candidate))
    leaders.push(candidate)
  }

  // A term that outgrew one leader would be within another, which would outgrow the first.
  prove every kept in leaders {
    every each in terms {
      every other in leaders {
        if within(kept, each) and within(each, other) { within(kept, other) }
      }
    }
  } by {
    within_is_transitive(kept, each, other)
  }

  leaders
}

// Returns the terms that are within no term of the target.
pub fn beyond(terms: [Term], target: [Term]) -> List<Term> {
  claim every each in terms {
    result.has(each) == not any allowed in target { within(each, allowed) }
  }

  claim every excess in result { terms.has(excess) }

  terms.filter(each => not target.any(allowed => is_within(each, allowed)))
}

// The terms of a formula's O(...). Negative terms only lower it, so they're left out.
pub fn rate(subject: Formula) -> List<Term> {
  claim every each, coefficient in subject.terms {
    if coefficient.top.value() > 0 {
      any kept in result { within(each, kept) }
    }
  }

  // Each is a positive term of the formula that no other outgrows.
  claim every kept in result {
    subject.weight(kept).top > 0 and every each, coefficient in subject.terms {
      if coefficient.top.value() > 0 and within(kept, each) { within(each, kept) }
    }
  }

  claim has_no_spare_term(result)

  positive = subject.terms.keys().filter(product => subject.coefficient(product).sign() > 0)
  fastest(positive.sorted_by(product => product.sort_key()))
}

pub fn text(terms: [Term], names: [Text]) -> Text {
  if terms.is_empty() {
    "O(1)"
  } else {
    "O({terms.map(product => product.text(names)).join(" + ")})"
  }
}

// Whether `a` grows more slowly than `b`: it's O(`b`), and not the other way around.
pub fn is_cheaper(a: Formula, b: Formula) -> Bool {
  beyond(rate(a), rate(b)).is_empty() and not beyond(rate(b), rate(a)).is_empty()
}
