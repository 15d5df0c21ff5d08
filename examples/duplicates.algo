# Does a list hold the same number twice?

function has_duplicate(xs: list[n]) -> bool:
    target O(n log n)
    for i in 0..n:
        for j in i + 1..n:
            if xs[i] == xs[j]:
                return true
    return false
