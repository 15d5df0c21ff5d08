function squares(n: nat):
    target O(n)
    for i in 0..n by 8:
        k = min(n - i, 8)
        for a in 0..k * k:
            print(a)

function halves(n: nat):
    target O(n)
    for i in 0..n by 8:
        k = min(n - i, 8)
        for a in 0..k / 2:
            for b in 0..a:
                print(a)

function tiles(h: nat, w: nat):
    target O(h w)
    for y in 0..h by 8:
        for x in 0..w by 8:
            for c in 0..min(8, h - y) * min(8, w - x):
                print(c)
