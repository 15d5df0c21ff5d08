library scan(xs: list[n]) costs 2 len(xs)
function f(ys: list[m]):
    target O(len(ys))
    scan(ys)
