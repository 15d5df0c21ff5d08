# The teaching language

An exercise is a file of functions and library declarations. Indentation marks blocks, and `#` starts
a comment. COST-MODEL.txt says what each line costs.

    library shuffle(xs: list[n]) -> list[n] costs 3 n

    function count_pairs(xs: list[n], goal: int) -> nat:
        target O(n log n)
        pairs = 0
        for i in 0..n:
            for j in i + 1..n:
                if xs[i] + xs[j] == goal:
                    pairs += 1
        return pairs

## Values
| Type | Holds | Its size, in a bound |
|-|-|-|
| `nat` | a whole number that's at least 0 | the number |
| `int` | any whole number | the number, or 0 if it's negative |
| `bool` | `true` or `false` | none |
| `list` | whole numbers | `len(xs)`. For `xs: list[n]` it's `n`, which the function can use too |

A list is a value, as a number is. After `ys = xs` or `f(xs)`, a change to one doesn't show in the
other, so a function that changes a list returns it, as in `xs = sort(xs)`.

## Statements
- `x = e`, `xs[i] = e`, `xs.append(e)`, and a call. `x += e` is short for `x = x + e`, and likewise
  `-=`, `*=`, `/=` and `%=`.
- `if e:`, `elif e:` and `else:`.
- `for i in a..b:` counts from a up to but not including b. `a..b by 3` takes every third number, and
  `reverse a..b` takes the same numbers from last to first. `for x in xs:` visits a list. The range or
  the list is worked out once, and the loop's variable can't be assigned to. `by` takes only a whole
  number that's written out, so use a `while` loop to step by a variable.
- `while e:`, `break`, `continue`, `return` and `return e`.

A variable keeps its first type. One that's first set in a loop is gone after it, and one that's
first set in an `if` lasts only if every branch sets it.

## Expressions
From the loosest to the tightest: `or`; `and`; `not`; `==` `!=` `<` `<=` `>` `>=` `in` `not in`;
`+` `-`; `*` `/` `%`; a minus sign; and `xs[i]`, `xs[i..j]`, `xs[i..]`, `xs[..j]`, `[a, b]`, `len(xs)`
and `f(a, b)`.

`and` and `or` stop as soon as they know their answer. `/` rounds down, and `+` also joins lists.

A run stops with an error at an index or a slice that's out of range, a divisor below 1, a negative
number that's passed or returned as a `nat`, or the end of a function that should return a value.

## Targets and libraries
`target O(...)` goes on a function's first line. `library` declares a call and its cost. After
`-> list` or `-> nat`, a formula in brackets is the most that the result's size can be.

A formula is made of sizes, numbers, `+`, `*` or a space, `/` by a number, `^` a number with up to
two decimal places, `log`, `sqrt(...)`, and a number `^` a size: `n^2 / 2 + n log n + 1.62^m`.
Without brackets, `log` takes one size or a power of it, so `log n m` is `log(n) * m`. An exponent is
one number or one size, so write `4^n` for 2 to the power 2 n. For `xs: list[n]`, `len(xs)` means `n`,
which is what reports print.

`growth --cost-model` lists the calls that every exercise can use, such as `sort`. An exercise's own
function or library of the same name takes its place.

### Limits on formulas
- **An exponent can't be a fraction.** `n^1/2` means n^1 divided by 2, so `O(n^1/2)` is read as O(n),
  and `O(n^3/2)` as O(n^3). A slow solution can then pass. Write `O(n^0.5)` or `O(sqrt(n))`, and
  `O(n^1.5)`. The report's `Target` line shows what was read.
- `log` and `sqrt` take only a polynomial. So a sieve's usual target, `O(n log(log(n)))`, is refused.
- The size of a library's result has to be a polynomial. So `-> list[n / 2]` is allowed, and
  `-> list[log n]` isn't.
