function pairs(n: nat, m: nat):
    target O(n^2 + m)
    for i in 0..n:
        for j in 0..m:
            x = i * j
