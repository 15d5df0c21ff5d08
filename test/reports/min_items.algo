function capped(xs: list[n]):
    target O(n)
    for i in 0..min(xs[0], n):
        print(i)
function two_items(xs: list[n]):
    for i in 0..min(xs[0], xs[1]):
        print(i)
function at_least(xs: list[n]):
    target O(n)
    for i in 0..max(n, xs[0]):
        print(i)
