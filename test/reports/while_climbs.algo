function digits(n: nat, base: nat) -> nat:
    target O(log n)
    if base < 2:
        return 0
    p = 1
    c = 0
    while p <= n:
        p *= base
        c += 1
    return c
function sift_down(xs: list[n], i: nat) -> list:
    target O(log n)
    while 2 * i + 1 < n:
        big = i
        if xs[2 * i + 1] > xs[big]:
            big = 2 * i + 1
        if big == i:
            break
        i = big
    return xs
