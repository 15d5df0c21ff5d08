function common_prefix(a: list[n], b: list[m]) -> nat:
    target O(n)
    for i in 0..min(n, m):
        if a[i] != b[i]:
            return i
    return min(n, m)
function dot(a: list[n], b: list[m]) -> int:
    target O(m)
    total = 0
    for i in 0..min(n, m):
        total += a[i] * b[i]
    return total
