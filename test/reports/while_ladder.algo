function ladder(n: nat, m: nat, k: int):
    target O(n)
    i = 0
    while i < n:
        if k > 0:
            if m > 5:
                d = 1
            elif m > 0:
                d = 2
            else:
                return
        else:
            d = m
        i += d
