# Two ways to sort. Only the second meets the target.

function insertion_sort(xs: list[n]) -> list:
    target O(n log n)
    for i in 1..n:
        for j in reverse 0..i:
            if xs[j] <= xs[j + 1]:
                break
            held = xs[j]
            xs[j] = xs[j + 1]
            xs[j + 1] = held
    return xs

function interleave(left: list[a], right: list[b]) -> list:
    merged = []
    i = 0
    for k in 0..a + b:
        if k - i >= b or (i < a and left[i] <= right[k - i]):
            merged.append(left[i])
            i += 1
        else:
            merged.append(right[k - i])
    return merged

function merge_sort(xs: list[n]) -> list:
    target O(n log n)
    if n <= 1:
        return xs
    middle = n / 2
    left = merge_sort(xs[..middle])
    right = merge_sort(xs[middle..])
    return interleave(left, right)
