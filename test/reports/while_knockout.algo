function winner(xs: list[n]) -> int:
    target O(n)
    while len(xs) > 1:
        ys = []
        for i in 0..len(xs) / 2:
            ys.append(xs[2 * i])
        xs = ys
    return xs[0]
