import /src/checks { rate_of }
import /src/growth
import /src/shorthand { function, nested }

const sorting: Str = embed "../../examples/sorting.algo"

test "merge sort, with a merge of the student's own" { expect rate_of(sorting) == "O(n log(n))" }

test "reversing by joining lists is quadratic" {
  expect rate_of("""
    function backward(xs: list[n], i: nat) -> list:
        if i >= n:
            return []
        return backward(xs, i + 1) + [xs[i]]
    """)
    == "O(n^2)"
}

test "a caller can use the limit" {
  expect rate_of("""
    function onto(xs: list[n], ys: list) -> list:
        if n == 0:
            return ys
        return onto(xs[1..], [xs[0]] + ys)
    function f(xs: list[n]):
        for x in onto(xs, xs):
            a = x in sort(xs)
    """)
    == "O(n^2 log(n))"
}

test "a result that outgrows every guess is unknown" {
  expect rate_of("""
    function f(n: nat) -> list:
        if n == 0:
            return [1]
        half = f(n - 1)
        return half + half
    """)
    == "unknown at line 4: nothing limits the size of what `f` returns"
}

test "a call that overshoots its base case doesn't return a list of negative length" {
  expect rate_of("""
    function threes(low: nat, high: nat) -> list:
        if low >= high:
            return []
        rest = threes(low + 3, high)
        for i in 0..3:
            rest.append(i)
        return rest
    function f(n: nat) -> bool:
        return 0 in threes(0, n)
    """)
    == "unknown at line 9: nothing limits the size of what `threes` returns"
}

// Ways to work through the lists `left` and `right`, in steps that grow as their lengths do.
const uses_of_halves: List<Text> = [
  "both = merge(left, right);for k in 0..len(both):; xs[k] = both[k]",
  "for x in left + right:; xs[0] = x",
  "i = 0;j = 0;while i < len(left) and j < len(right):; if left[i] <= right[j]:;  xs[i + j] = left[i];  i += 1; else:;  xs[i + j] = right[j];  j += 1;while i < len(left):; xs[i + j] = left[i]; i += 1;while j < len(right):; xs[i + j] = right[j]; j += 1",
]

test "a recursion may use its calls' results, whether or not its own is made from them" {
  result = each("left + right", "xs", "reversed(xs)", "xs[1..]", "filled(n, 0)", "xs + xs")
  body = "left = f(xs[..n / 2]);right = f(xs[n / 2..]);{each(uses_of_halves)}"
  source = each(
    "if n <= 1:; return xs;{body};return {result}",
    "if n > 1:; {nested(body)}; xs = {result};return xs",
  )
  expect rate_of(function("f(xs: list[n]) -> list", source)) == "O(n log(n))"
}

test "a recursion between two ends may use results that are as long as the width" {
  base_case = each(
    "if hi - lo <= 1:; return []",
    "if hi - lo <= 1:; return filled(hi - lo, 0)",
    "if hi <= lo:; return [];if hi - lo == 1:; return [xs[lo]]",
  )
  halves = "left = f(xs, lo, (lo + hi) / 2);right = f(xs, (lo + hi) / 2, hi)"
  body = "{base_case};{halves};{uses_of_halves[0]};return xs[lo..hi]"
  lines = checks.checked(function("f(xs: list, lo: nat, hi: nat) -> list", body)).lines
  expect lines[lines.size - 4].steps is :at_most(steps)
    and growth.text(growth.rate(steps), ["n", "lo", "hi"]) == "O(hi log(hi))"
}

test "a recursion may count up to a number that it returns" {
  body = "if n == 0:; return 0;for i in 0..f(n - 1):; print(i);return {each("n", "n / 2", "2 * n")}"
  expect rate_of(function("f(n: nat) -> nat", body)) == "O(n^2)"
}
