function find(xs: list[n], x: int, lo: nat, hi: nat) -> bool:
    target O(log hi)
    if hi - lo <= 4:
        return x in xs[lo..hi]
    mid = (lo + hi) / 2
    if x < xs[mid]:
        return find(xs, x, lo, mid)
    return find(xs, x, mid, hi)
