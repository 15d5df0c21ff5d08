function insertion(xs: list[n]) -> list:
    target O(n^2)
    for i in 1..n:
        key = xs[i]
        j = i - 1
        while j >= 0 and xs[j] > key:
            xs[j + 1] = xs[j]
            j -= 1
        xs[j + 1] = key
    return xs
