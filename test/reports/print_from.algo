function print_from(xs: list[n], k: int):
    target O(n)
    if k < 0:
        return
    for i in k..n:
        print(xs[i])
