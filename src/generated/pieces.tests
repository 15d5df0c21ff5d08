// What generated exercises are put together from.

// A way to recurse: a base case's test, and the arguments that a recursive call may have. Any base
// case may be paired with any of the calls, so many of the results never end.
pub data Recursion { base_cases: List<Text>, calls: List<Text> }

pub const recursions: List<Recursion> = [
  Recursion {
    base_cases: ["a == 0", "a <= 1", "a < 3", "a == 0 or a == 1", "a < 2 or k > b"],
    calls: [
      "xs, a - 1, b, k",
      "xs, a - 2, b, -k",
      "xs + [1], a - 1, b + 2, k + 1",
      "ys, a - 1, b, k",
    ],
  },
  Recursion {
    base_cases: ["a == 0", "a <= 1", "a < 3", "a < 5"],
    calls: [
      "xs, a / 2, b, k",
      "xs, a - a / 2, b, k",
      "xs, 2 * a / 3, b / 2, k",
      "xs, a / 3 + 1, b, k",
    ],
  },
  Recursion {
    base_cases: ["n == 0", "n <= 1", "n < 4"],
    calls: ["xs[..n / 2], a, b, k", "xs[n / 2..], a, b, k", "xs[n / 3..], a, b, k"],
  },
  Recursion {
    base_cases: ["n == 0", "n <= 1"],
    calls: ["xs[1..], a, b, k", "xs[..n - 2], a + 1, b, k"],
  },
  Recursion {
    base_cases: ["a >= b", "b - a < 2", "a > b"],
    calls: ["xs, a, (a + b) / 2, k", "xs, (a + b) / 2, b, k", "xs, (a + b) / 2 + 1, b, k"],
  },
  Recursion {
    base_cases: ["a > k", "a + 2 >= k"],
    calls: ["xs, a, b, (a + k) / 2 - 1", "xs, (a + k) / 2 + 1, b, k"],
  },
  Recursion {
    base_cases: ["a >= n", "a > n + 2"],
    calls: ["xs, a + 1, b, k", "xs, a + 3, b + 1, k"],
  },
  Recursion {
    base_cases: ["k < 0", "k <= -3", "k < 2"],
    calls: ["xs, a, b, k - 1", "xs, a, b, k - 4"],
  },
  Recursion {
    base_cases: ["k < 0", "k <= -3", "k < 2"],
    calls: ["xs, a, b, k / 2", "xs, a, b, k / 2 - 2"],
  },
  Recursion { base_cases: ["a == 0 or b == 0"], calls: ["xs, a - 1, b, k", "xs, a, b - 1, k"] },
]

// A way to write a `while` loop with the counters U and V, and any number N. Any start may be
// paired with any test and any moves, so many of the results never end.
pub data WhileForm { starts: List<Text>, tests: List<Text>, moves: List<Text> }

pub const while_forms: List<WhileForm> = [
  WhileForm {
    starts: ["U = 0", "U = 0", "U = N"],
    tests: ["U < N", "U <= N", "U != n", "U < n / 2", "2 * U < N", "U != b / 2", "not U >= a"],
    moves: ["U += 1", "U += 1", "U += 2", "U += 3", "U += b + 1", "U += N", "U += 1;V += 2"],
  },
  WhileForm {
    starts: ["U = n", "U = k", "U = N"],
    tests: ["U > 0", "U >= 0", "U != 0", "U > 1", "U > N", "U / 3 > 0"],
    moves: [
      "U -= 1", "U -= 2", "U /= 2", "U /= 3", "U = (U + 1) / 2", "U = 2 * U / 3", "U /= b + 2",
    ],
  },
  WhileForm {
    starts: ["U = 0;V = n", "U = a;V = b", "U = N;V = N"],
    tests: ["U < V", "U <= V", "U != V", "V - U > 1"],
    moves: [
      "U += 1",
      "V -= 1",
      "U += 1;V -= 1",
      "U = (U + V) / 2 + 1",
      "U = (U + V) / 2",
      "V = (U + V) / 2",
      "V = (U + V) / 2 - 1",
      "U += 2;V += 1",
    ],
  },
  WhileForm {
    starts: ["U = 0;V = 0", "U = N;V = 0"],
    tests: ["U < n and V < b", "U < N and V <= a", "U != a and V != b", "U + V < n + b"],
    moves: ["U += 1;ys.append(1)", "V += 1;ys.append(1)", "V += 2;p += 1", "U += 1;V += 1"],
  },
  WhileForm {
    starts: ["U = 1", "U = 2", "U = 0", "U = N"],
    tests: ["U < N", "2 * U + 1 <= a", "U * U <= N", "U * U < b", "(U + 1) * (U + 1) <= a"],
    moves: ["U *= 2", "U *= 3", "U = 2 * U + 1", "U += 1", "U += 2", "U += U / 2 + 1"],
  },
  WhileForm {
    starts: ["zs = xs", "U = 0"],
    tests: ["len(zs) > 0", "len(zs) != 0", "len(zs) > 1", "len(zs) < a", "U < len(zs)"],
    moves: ["zs = zs[1..]", "zs = zs[len(zs) / 2..]", "zs.append(1)", "zs = zs + zs", "U += 1"],
  },
]

// The parts of a library's cost, in its sizes u, v and w.
pub const costs: List<Text> = [
  "3", "u", "v", "w", "u v / 2", "v^2", "log u", "log(v)^2", "v log v", "u log(u + w)", "sqrt(v)",
  "u^1.59", "sqrt(2 u v + 3)", "log(v^2 + 5)",
]

pub const result_limits: List<Text> = ["u", "v + 2", "u + w", "u / 2", "2 v / 3 + 1", "u v"]
