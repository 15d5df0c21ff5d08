# Recursions that subtract, and recursions that divide.

function fibonacci(n: nat) -> nat:
    target O(n)
    if n < 2:
        return n
    return fibonacci(n - 1) + fibonacci(n - 2)

function power(x: int, n: nat) -> int:
    target O(log n)
    if n == 0:
        return 1
    half = power(x, n / 2)
    if n % 2 == 0:
        return half * half
    return half * half * x

# This halves the list, but copies a half each time.
function contains(xs: list[n], wanted: int) -> bool:
    target O(log n)
    if n <= 1:
        return wanted in xs
    if wanted < xs[n / 2]:
        return contains(xs[..n / 2], wanted)
    return contains(xs[n / 2..], wanted)

function collatz(n: nat) -> nat:
    if n <= 1:
        return 0
    if n % 2 == 0:
        return 1 + collatz(n / 2)
    return 1 + collatz(3 * n + 1)
