function pairs(n: nat) -> nat:
    target O(n log n)
    total = 0
    i = 0
    while i < n:
        j = i + 1
        while j < n:
            total += 1
            j += 1
        i += 1
    return total
