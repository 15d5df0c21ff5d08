library print(x: int) costs 1
library abs(x: int) -> nat costs 1
library min(a: int, b: int) -> int costs 1
library max(a: int, b: int) -> int costs 1
library filled(n: nat, item: int) -> list[n] costs n
library sum(xs: list[n]) -> int costs n
library smallest(xs: list[n]) -> int costs n
library largest(xs: list[n]) -> int costs n
library count(xs: list[n], item: int) -> nat[n] costs n
library equal(xs: list[n], ys: list[m]) -> bool costs n
library reversed(xs: list[n]) -> list[n] costs n
library insert(xs: list[n], at: nat, item: int) -> list[n + 1] costs n + 1
library remove(xs: list[n], at: nat) -> list[n] costs n
library sort(xs: list[n]) -> list[n] costs n log n
library merge(xs: list[n], ys: list[m]) -> list[n + m] costs n + m
library lower_bound(xs: list[n], item: int) -> nat[n] costs log n
