// Exercises that gather the items between two indexes, and then work through what they've gathered.
import ./checks { rate_of }
import ./shorthand { function }

const merging = "i = lo;j = mid;while i < mid and j < hi:; if xs[i] <= xs[j]:;  tmp.append(xs[i]);  i += 1; else:;  tmp.append(xs[j]);  j += 1"

// Ways to put up to hi - lo items in tmp.
const gatherings: List<Text> = [
  "for i in lo..hi:; tmp.append(xs[i])",
  "for i in reverse lo..hi by 2:; if xs[i] > 0:;  tmp.append(xs[i])",
  "for i in lo..mid:; tmp.append(xs[i]);for x in xs[mid..hi]:; tmp.append(x)",
  "i = lo;while i <= hi - 1:; tmp.append(xs[i]); i += 1",
  "{merging};while i < mid:; tmp.append(xs[i]); i += 1;while j < hi:; tmp.append(xs[j]); j += 1",
]

// Ways to take a few steps for each item of tmp.
const uses: List<Text> = [
  "for k in 0..len(tmp):; xs[lo + k] = tmp[k]",
  "k = lo;for x in tmp:; xs[k] = x; k += 1",
  "a = sum(tmp)",
]

const helper = "combine(xs: list, lo: nat, mid: nat, hi: nat) -> list"

// Does the work on lo..hi, after it has recursed on each half.
fn by_halves(work: Str) -> Text {
  halves = "mid = (lo + hi) / 2;xs = f(xs, lo, mid);xs = f(xs, mid, hi)"
  function(
    "f(xs: list, lo: nat, hi: nat) -> list",
    "if hi - lo <= 1:; return xs;{halves};{work};return xs",
  )
}

test "work on what's gathered from lo..hi shrinks with the width, in a helper or not" {
  set_time_limit(120s)
  (gather, use) = ("tmp = [];{each(gatherings)}", each(uses))
  combine = function(helper, "{gather};{use};return xs")
  source = each(
    by_halves("{gather};{use}"),
    combine + by_halves("xs = combine(xs, lo, mid, hi)"),
    function(helper, "{gather};return tmp") + by_halves("tmp = combine(xs, lo, mid, hi);{use}"),
    combine
      + function("g(xs: list, lo: nat, hi: nat)", "combine(xs, lo, (lo + hi) / 2, hi)")
      + by_halves("g(xs, lo, hi)"),
  )
  expect rate_of(source) == "O(hi log(hi))"
}

test "a helper that gathers a few items is cheap, wherever in the list they are" {
  combine = function(helper, "tmp = [];{each(gatherings)};{each(uses)};return xs")
  caller = function("f(xs: list[n])", "for i in 0..n:; combine(xs, i, i + 2, i + 4)")
  expect rate_of(combine + caller) == "O(n)"
}

test "a helper is charged for all that it gathers, if its indexes may be out of order" {
  combine = function(helper, "tmp = [];{gatherings[4]};for x in tmp:; print(x);return xs")
  indexes = each("0, i, 0", "i, 0, i", "i, n, i", "i, n - i, i + 1")
  caller = function("f(xs: list[n])", "for i in 0..n:; combine(xs, {indexes})")
  expect rate_of(combine + caller) == "O(n^2)"
}

test "a bound isn't written with a width where that would make it grow faster" {
  gather = "tmp = [];for i in lo..hi:; tmp.append(i)"
  pairs = "for x in tmp:; a = x in tmp"
  caller = "f(xs: list, lo: nat, hi: nat)"
  source = each(
    function(caller, "if lo > hi:; return;{gather};{pairs}"),
    function(helper, "{gather};return tmp")
      + function(caller, "if lo > hi:; return;tmp = combine(xs, lo, 0, hi);{pairs}"),
  )
  expect rate_of(source) == "O(hi^2)"
}

test "a width is kept for the size that meets a recursion's target, though it isn't the first" {
  work = "tmp = [];{gatherings[0]};{uses[0]};mid = (lo + hi) / 2"
  body = "target O(hi);if d == 0 or hi - lo <= 1:; return;{work};f(d - 1, xs, lo, mid)"
  expect rate_of(function("f(d: nat, xs: list, lo: nat, hi: nat)", body)) == "O(hi)"
}
