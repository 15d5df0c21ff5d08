function merge_sort(xs: list[n]) -> list:
    target O(n log n)
    if n > 1:
        mid = n / 2
        left = merge_sort(xs[..mid])
        right = merge_sort(xs[mid..])
        i = 0
        j = 0
        k = 0
        while i < len(left) and j < len(right):
            if left[i] <= right[j]:
                xs[k] = left[i]
                i += 1
            else:
                xs[k] = right[j]
                j += 1
            k += 1
        while i < len(left):
            xs[k] = left[i]
            i += 1
            k += 1
        while j < len(right):
            xs[k] = right[j]
            j += 1
            k += 1
    return xs
