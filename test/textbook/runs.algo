function insertion_sort(xs: list[n], lo: nat, hi: nat) -> list:
    for i in lo + 1..hi:
        j = i
        while j > lo and xs[j - 1] > xs[j]:
            t = xs[j]
            xs[j] = xs[j - 1]
            xs[j - 1] = t
            j -= 1
    return xs

function sort_runs(xs: list[n]) -> list:
    target O(n)
    for i in 0..n by 32:
        xs = insertion_sort(xs, i, min(i + 32, n))
    return xs
