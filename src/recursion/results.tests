import /src/checks { rate_of }

const sorting: Str = embed "../../examples/sorting.algo"

test "merge sort, with a merge of the student's own" { expect rate_of(sorting) == "O(n log(n))" }

test "reversing by joining lists is quadratic" {
  expect rate_of("""
    function backward(xs: list[n], i: nat) -> list:
        if i >= n:
            return []
        return backward(xs, i + 1) + [xs[i]]
    """)
    == "O(n^2)"
}

test "a caller can use the limit" {
  expect rate_of("""
    function onto(xs: list[n], ys: list) -> list:
        if n == 0:
            return ys
        return onto(xs[1..], [xs[0]] + ys)
    function f(xs: list[n]):
        for x in onto(xs, xs):
            a = x in sort(xs)
    """)
    == "O(n^2 log(n))"
}

test "a result that outgrows every guess is unknown" {
  expect rate_of("""
    function f(n: nat) -> list:
        if n == 0:
            return [1]
        half = f(n - 1)
        return half + half
    """)
    == "unknown at line 4: nothing limits the size of what `f` returns"
}

test "a call that overshoots its base case doesn't return a list of negative length" {
  expect rate_of("""
    function threes(low: nat, high: nat) -> list:
        if low >= high:
            return []
        rest = threes(low + 3, high)
        for i in 0..3:
            rest.append(i)
        return rest
    function f(n: nat) -> bool:
        return 0 in threes(0, n)
    """)
    == "unknown at line 9: nothing limits the size of what `threes` returns"
}
