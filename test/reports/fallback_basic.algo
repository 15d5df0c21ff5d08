function powers(n: nat, m: nat, base: nat):
    target O(log n)
    if base < 2:
        return
    p = 1
    c = 0
    while p <= n and c < m:
        p *= base
        c += 1

function few_powers(n: nat, m: nat):
    target O(m)
    powers(n, m, 3)
