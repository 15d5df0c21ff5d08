function nearby_twin(xs: list[n], k: nat) -> bool:
    target O(n k)
    for i in 0..n:
        for j in i + 1..min(n, i + k + 1):
            if xs[i] == xs[j]:
                return true
    return false
