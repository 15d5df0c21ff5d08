function total(xs: list[n], lo: nat, hi: nat) -> int:
    target O(hi)
    if hi - lo <= 4:
        t = 0
        for i in lo..hi:
            t += xs[i]
        return t
    mid = (lo + hi) / 2
    return total(xs, lo, mid) + total(xs, mid, hi)
