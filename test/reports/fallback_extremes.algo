function prefix(n: nat, m: nat, k: nat):
    i = 0
    while i < min(n, m) and i < k:
        i += 1

function short_prefix(n: nat, m: nat, k: nat):
    target O(k)
    prefix(n, m, k)
