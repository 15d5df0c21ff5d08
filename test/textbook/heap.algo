function sift_down(xs: list[n], i: nat) -> list:
    target O(log n)
    while 2 * i + 1 < n:
        big = i
        if xs[2 * i + 1] > xs[big]:
            big = 2 * i + 1
        if 2 * i + 2 < n and xs[2 * i + 2] > xs[big]:
            big = 2 * i + 2
        if big == i:
            break
        t = xs[i]
        xs[i] = xs[big]
        xs[big] = t
        i = big
    return xs
