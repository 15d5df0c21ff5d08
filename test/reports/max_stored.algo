function add_digits(a: list[n], b: list[m]) -> list:
    target O(n + m)
    out = []
    size = max(n, m)
    for i in 0..size:
        digit = 0
        if i < n:
            digit += a[i]
        if i < m:
            digit += b[i]
        out.append(digit)
    return out
