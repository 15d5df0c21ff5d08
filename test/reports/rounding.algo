library subsets(x: nat) costs 2^x
library divisors(x: nat) costs sqrt(x)
library bits(x: nat) costs log x
function halves(n: nat):
    target O(1.42^n)
    subsets(n / 2)
function twice(n: nat):
    divisors(2 * n)
function square(n: nat):
    bits(n * n + n)
