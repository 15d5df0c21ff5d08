function combine(xs: list[n], lo: nat, mid: nat, hi: nat) -> list:
    tmp = []
    i = lo
    j = mid
    while i < mid and j < hi:
        if xs[i] <= xs[j]:
            tmp.append(xs[i])
            i += 1
        else:
            tmp.append(xs[j])
            j += 1
    while i < mid:
        tmp.append(xs[i])
        i += 1
    while j < hi:
        tmp.append(xs[j])
        j += 1
    for k in 0..len(tmp):
        xs[lo + k] = tmp[k]
    return xs

function sort_range(xs: list[n], lo: nat, hi: nat) -> list:
    if hi - lo <= 1:
        return xs
    mid = (lo + hi) / 2
    xs = sort_range(xs, lo, mid)
    xs = sort_range(xs, mid, hi)
    return combine(xs, lo, mid, hi)

function merge_sort(xs: list[n]) -> list:
    target O(n log n)
    return sort_range(xs, 0, n)
