function advance(a: list[n], b: list[m]) -> nat:
    target O(n + m)
    i = 0
    j = 0
    while i < n and j < m:
        if a[i] < b[j]:
            i += 1
        else:
            j += 1
    return i
