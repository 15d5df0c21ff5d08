#!/bin/sh
# Runs the built program, $PROGRAM, on exercises far larger than a student's.
set -eu

# Each function calls the one before it twice, so following each call would never end.
awk 'BEGIN {
  print "function f0(xs: list[n]):\n xs = sort(xs)"
  for (i = 1; i < 2000; i++) printf "function f%d(xs: list[n]):\n f%d(xs)\n f%d(xs)\n", i, i - 1, i - 1
}' > chain.algo
"$PROGRAM" chain.algo > out
test "$(grep -c 'Bound: *O(n log(n))$' out)" = 2000

# Choosing 21 of n items gives a coefficient of 1/21!, whose denominator is beyond 64 bits.
awk 'BEGIN {
  print "function f(n: nat):\n for i0 in 0..n:"
  for (i = 1; i < 21; i++) printf "%" (i + 1) "sfor i%d in i%d + 1..n:\n", "", i, i - 1
  printf "%22scontinue\n", ""
}' > nest.algo
"$PROGRAM" nest.algo > out
grep -q 'summed over i0 in 0..n: 1/51090942171709440000 n^21 ' out

# A line with a million operators is refused, and doesn't overflow the stack.
awk 'BEGIN { printf "function f():\n x = 1"; for (i = 0; i < 1000000; i++) printf "+1" }' > sum.algo
code=0
"$PROGRAM" sum.algo 2> err || code=$?
test "$code" = 2
grep -q 'sum.algo:2: this expression is too long' err

# Any of twelve sizes bounds this recursion and limits its result, and only the last meets the target.
awk 'BEGIN {
  for (i = 1; i <= 12; i++) {
    sizes = sizes ", a" i ": nat"; tests = tests " or a" i " == 0"; less = less ", a" i " - 1"
  }
  print "function f(" substr(sizes, 3) ") -> list:\n target O(a12^2)"
  print " if " substr(tests, 5) ":\n  return []\n return f(" substr(less, 3) ") + [1]"
}' > sizes.algo
"$PROGRAM" sizes.algo > out
grep -qF 'Bound:     O(a12^2)' out

# Each `while` loop is surveyed before it's charged, which mustn't double the work at each level.
awk 'BEGIN {
  print "function f(n: nat):"
  for (i = 1; i <= 40; i++) {
    printf "%" i "si%d = 0\n%" i "swhile i%d < n:\n%" (i + 1) "si%d += 1\n", "", i, "", i, "", i
  }
}' > whiles.algo
"$PROGRAM" whiles.algo > out
grep -qF 'Bound:     O(n^40)' out

# A pass has 2^40 paths, and the function's other loops can be bounded in 2^40 ways.
awk 'BEGIN {
  print "function f(xs: list[n], m: nat):\n target O(m)\n i = 0\n j = 0\n while i < m and j < m:"
  for (i = 0; i < 40; i++) print "  if xs[i] < xs[j]:\n   i += 1\n  else:\n   j += 1"
  for (i = 0; i < 40; i++) print " i = 0\n while i < n and i < m:\n  i += 1"
}' > paths.algo
"$PROGRAM" paths.algo > out
grep -qF 'Bound:     O(m)' out

# A loop's end has 2^60 choices, and each of forty more loops needs its second argument.
awk 'BEGIN {
  print "function f(n: nat, m: nat):\n target O(m)\n size = 0"
  for (i = 1; i <= 60; i++) print " size += min(m + " i ", 2 * m)"
  print " for i in 0..size:\n  print(i)"
  print "function g(n: nat, m: nat):\n target O(m)"
  for (i = 1; i <= 40; i++) print " for i in 0..min(n, m):\n  print(i)"
}' > choices.algo
"$PROGRAM" choices.algo > out
test "$(grep -c 'Bound: *O(m)$' out)" = 2

# Each helper is analyzed again for indexes that are in order, which mustn't double at each level.
awk 'BEGIN {
  print "function f0(lo: nat, hi: nat):\n ys = []\n for i in lo..hi:\n  ys.append(i)\n a = sum(ys)"
  for (i = 1; i < 1000; i++) printf "function f%d(lo: nat, hi: nat):\n f%d(lo, hi)\n", i, i - 1
  print "function g(n: nat):\n target O(n)\n for i in 0..n:\n  f999(i, i + 4)"
}' > ranges.algo
"$PROGRAM" ranges.algo > out

# A sift-down has four children, and a knockout's round forty inner loops and products.
awk 'BEGIN {
  print "function f(xs: list[n], i: nat):\n target O(log n)\n while i < n:\n  big = i"
  for (i = 1; i <= 4; i++) print "  if xs[4 * i + " i "] > xs[big]:\n   big = 4 * i + " i
  print "  if big == i:\n   break\n  i = big"
  print "function g(xs: list[n], k: nat):\n target O(n)\n while len(xs) > 1:"
  for (i = 0; i < 40; i++) print "  ys = []\n  for i in 0..len(xs) / 2:\n   ys.append(i * k)"
  print "  xs = ys"
}' > rounds.algo
"$PROGRAM" rounds.algo > out
