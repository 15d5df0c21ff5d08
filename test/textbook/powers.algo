function digits(n: nat) -> nat:
    target O(log n)
    c = 0
    for base in 2..11:
        p = 1
        while p <= n:
            p *= base
            c += 1
    return c

function largest_power(n: nat, base: nat) -> nat:
    target O(log n)
    if base < 2:
        return 0
    p = 1
    while p * base <= n:
        p *= base
    return p
