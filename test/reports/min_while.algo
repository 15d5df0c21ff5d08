function prefix(a: list[n], b: list[m]) -> nat:
    target O(m)
    i = 0
    while i < min(n, m) and a[i] == b[i]:
        i += 1
    return i
