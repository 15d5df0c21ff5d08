function find(xs: list[n], x: int) -> int:
    target O(n)
    i = 0
    while i < n:
        if xs[i] == x:
            return i
        i += 1
    return -1
function prefix(a: list[n], b: list[m]) -> nat:
    target O(m)
    i = 0
    while i < n and i < m and a[i] == b[i]:
        i += 1
    return i
