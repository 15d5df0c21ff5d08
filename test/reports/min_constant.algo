function neighbours(xs: list[n]) -> int:
    total = 0
    for i in 0..n:
        for j in max(0, i - 2)..min(n, i + 3):
            total += xs[j]
    return total
function first_ten(xs: list[n]):
    target O(1)
    for i in 0..min(n, 10):
        print(xs[i])
