function base_one(n: nat, base: nat):
    target O(log n)
    if base < 1:
        return
    p = 1
    while p <= n:
        p *= base
function no_break(xs: list[n], i: nat):
    while 2 * i + 1 < n:
        big = i
        if xs[2 * i + 1] > xs[big]:
            big = 2 * i + 1
        i = big
function rounds_up(xs: list[n]):
    while len(xs) > 0:
        ys = []
        for i in 0..(len(xs) + 1) / 2:
            ys.append(xs[2 * i])
        xs = ys
function last_swap(xs: list[n]):
    end = n
    while end > 1:
        last = 0
        for i in 1..end:
            if xs[i - 1] > xs[i]:
                last = i + 1
        end = last
