function common(a: list[n], b: list[m]):
    target O(n log n + m log m)
    b = sort(b)
    for x in a:
        at = lower_bound(b, x)
