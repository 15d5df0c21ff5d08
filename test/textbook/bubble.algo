function bubble_sort(xs: list[n]) -> list:
    target O(n^2)
    end = n
    while end > 1:
        last = 0
        for i in 1..end:
            if xs[i - 1] > xs[i]:
                t = xs[i]
                xs[i] = xs[i - 1]
                xs[i - 1] = t
                last = i
        end = last
    return xs
