function halve(k: nat, n: nat) -> nat:
    target O(log n)
    if k == 0 or n == 0:
        return 0
    return 1 + halve(k - 1, n / 2)
