function window(xs: list[n], most: int):
    target O(n)
    left = 0
    total = 0
    for right in 0..n:
        total += xs[right]
        while left <= right and total > most:
            total -= xs[left]
            left += 1
