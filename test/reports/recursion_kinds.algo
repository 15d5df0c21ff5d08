function fib(n: nat) -> nat:
    target O(n)
    if n < 2:
        return n
    return fib(n - 1) + fib(n - 2)

function is_even(n: nat) -> bool:
    return n == 0 or is_odd(n - 1)

function is_odd(n: nat) -> bool:
    return n > 0 and is_even(n - 1)
