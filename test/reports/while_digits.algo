function is_prime(n: nat) -> bool:
    target O(sqrt(n))
    d = 2
    while d * d <= n:
        if n % d == 0:
            return false
        d += 1
    return n > 1
function digits(n: nat) -> nat:
    target O(log n)
    places = 0
    while n != 0:
        n /= 10
        places += 1
    return places
