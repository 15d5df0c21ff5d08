function search(xs: list[n], x: int) -> int:
    target O(log n)
    low = 0
    high = n - 1
    while low <= high:
        mid = (low + high) / 2
        if xs[mid] == x:
            return mid
        elif xs[mid] < x:
            low = mid + 1
        else:
            high = mid - 1
    return -1
