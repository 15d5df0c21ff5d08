function gather(xs: list, lo: nat, hi: nat) -> int:
    tmp = []
    for i in lo..hi:
        tmp.append(xs[i])
    return sum(tmp)

function windows(xs: list[n]):
    target O(n)
    for i in 0..n - 3:
        total = gather(xs, i, i + 4)
