function pairs(k: nat):
    for a in 0..k:
        for b in 0..k:
            print(a)
function blocks(n: nat):
    target O(n)
    for i in 0..n by 8:
        pairs(min(n - i, 8))
