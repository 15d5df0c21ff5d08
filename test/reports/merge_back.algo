function merge_sort(xs: list[n]) -> list:
    target O(n log n)
    if n > 1:
        both = merge(merge_sort(xs[..n / 2]), merge_sort(xs[n / 2..]))
        for k in 0..n:
            xs[k] = both[k]
    return xs
