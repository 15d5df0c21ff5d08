function pairs(a: list[n], b: list[m]) -> nat:
    target O(n + m)
    size = min(n, m)
    same = 0
    for i in 0..size:
        for j in 0..i:
            if a[i] == b[j]:
                same += 1
    return same
