function sorted_part(xs: list[n], lo: nat, hi: nat) -> list:
    if hi - lo <= 1:
        return xs[lo..hi]
    mid = (lo + hi) / 2
    return merge(sorted_part(xs, lo, mid), sorted_part(xs, mid, hi))

function merge_sort(xs: list[n]) -> list:
    target O(n log n)
    return sorted_part(xs, 0, n)
