function winner(xs: list[n]) -> int:
    target O(n)
    while len(xs) > 1:
        ys = []
        for i in 0..len(xs) / 2:
            ys.append(max(xs[2 * i], xs[2 * i + 1]))
        xs = ys
    return xs[0]

function winner_in_place(xs: list[n]) -> int:
    target O(n)
    size = n
    while size > 1:
        k = 0
        for i in 0..size / 2:
            xs[k] = max(xs[2 * i], xs[2 * i + 1])
            k += 1
        size = k
    return xs[0]
