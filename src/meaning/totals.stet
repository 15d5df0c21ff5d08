// Sums of lists of rationals.
part of rational

pub spec fn total(parts: [Rational]) -> Rational {
  if parts.is_empty() {
    whole(0)
  } else {
    total(parts[..parts.size - 1]).add(parts[parts.size - 1])
  }
}

pub proof fn total_with_item(parts: [Rational], at: Int, more: Rational) {
  require 0 <= at < parts.size
  claim total(parts.with_item_at(at, parts[at].add(more))) == total(parts).add(more)

  last = parts.size - 1
  if at < last { total_with_item(parts[..last], at, more) }

  add_regroups(total(parts[..last]), parts[last], more)
}

pub proof fn total_without_zero(parts: [Rational], at: Int) {
  require 0 <= at < parts.size, parts[at] == whole(0)
  claim total(parts.swap_removed(at)) == total(parts)

  last = parts.size - 1
  if at < last { total_with_item(parts[..last], at, parts[last]) }
}

pub proof fn total_in_any_order(parts: [Rational], others: [Rational]) {
  require is_permutation(parts, others)
  decreases parts.size
  claim total(parts) == total(others)

  if parts.last() is some(last) {
    at = others.find(last) else 0
    total_in_any_order(parts[..parts.size - 1], others.without(at))
    total_around(others, at)
  }
}

proof fn total_around(parts: [Rational], at: Int) {
  require 0 <= at < parts.size
  claim total(parts) == total(parts.without(at)).add(parts[at])

  last = parts.size - 1
  if at < last {
    total_around(parts[..last], at)
    others = parts[..last].without(at)
    add_regroups(total(others), parts[at], parts[last])
  }
}
