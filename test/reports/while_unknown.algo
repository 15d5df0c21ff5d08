function stuck(xs: list[n], x: int) -> int:
    target O(log n)
    low = 0
    high = n
    while low < high:
        mid = (low + high) / 2
        if xs[mid] < x:
            low = mid
        else:
            high = mid
    return low
function skips(xs: list[n]):
    i = 0
    while i < n:
        if xs[i] < 0:
            continue
        i += 1
function doubles(p: nat, n: nat):
    while p < n:
        p *= 2
function digits(k: int):
    while k != 0:
        k /= 10
