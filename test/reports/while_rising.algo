function rising(n: nat):
    p = 1
    while p <= n:
        p *= 2
        n += 1
function rising_square(n: nat):
    d = 1
    while d * d <= n:
        d += 1
        n += 1
