import ./shorthand { function }

fn mistake(source: Str) -> Text {
  _ = load(source) catch e { return "{e.line}: {e.message}" }
  "none"
}

fn mistake_in(body: Str) -> Text { mistake(function("f(xs: list[n], k: nat) -> int", body)) }

test "a variable needs a value on every path" {
  expect mistake_in("if k > n:; a = 1;else:; a = 2;return a") == "none"
  expect mistake_in("if k > n:; return 1;else:; a = 2;return a") == "none"
  expect mistake_in("if k > n:; a = 1;return a") == "4: `a` may have no value here"
  expect mistake_in("for x in xs:; a = 1;return a") == "4: `a` may have no value here"
}

test "types have to agree" {
  expect mistake_in("return len(sort(xs + [k])[1..]) + n") == "none"
  expect mistake_in("k = xs") == "2: expected a number, but found a list"
  expect mistake_in("if xs == xs:; return 1") == "2: `==` doesn't take a list and a list"
  expect mistake_in("if k > n:; a = 1;else:; a = []") == "2: the branches give `a` different types"
  expect mistake_in("return") == "2: this function has to return a number"
  expect mistake_in("return print(1)") == "2: `print` returns nothing"
  expect mistake_in("return sum()") == "2: `sum` takes 1 argument"
}

test "nothing can change a loop's counter" {
  expect mistake_in("for i in 0..n:; i -= 1")
    == "3: `i` is set by its loop, and can't be assigned to"
  expect mistake_in("for k in 0..n:; print(k)")
    == "2: `k` is in use, so this loop needs another name"
}

test "other mistakes" {
  expect mistake_in("shuffle(xs)") == "2: there's no function or library call named `shuffle`"
  expect mistake_in("break") == "2: this line isn't in a loop"
  expect mistake_in("return 1;return 2") == "3: this line can never run"
  expect mistake_in("return 1{" + 1".repeat(600)}") == "2: this expression is too long"
  expect mistake("library f(a: list[n], b: list[n]) costs n") == "1: `n` is declared twice"
  expect mistake("function f():\n return\nlibrary f() costs 1") == "3: `f` is declared twice"
}

test "an exercise's own name hides a standard one" {
  expect load("").libraries.any(library => library.signature.name == "sort")
  expect load("function sort():\n sort()").libraries
    .all(library => library.signature.name != "sort")
}

test "len(xs) means the length's name, wherever a formula takes a size" {
  header = "f(k: nat, ys: list, xs: list[n], zs: list[m])"
  polynomials: List<Text> = ["X", "2 X + n", "k X^2 / 2", "(X + len(ys)) * m"]
  curves: List<Text> = ["log X", "X log(X + k)", "sqrt(X)", "X^1.5", "2^X"]
  (place, formulas) = each(
    ("function {header}:\n target O(F)\n return", polynomials + curves),
    ("library {header} costs F", polynomials + curves),
    ("library {header} -> list[F] costs 1", polynomials),
    ("library {header} -> nat[F] costs 1", polynomials),
  )
  source = place.replace("F", each(formulas))
  expect load(source.replace("X", "len(xs)")) == load(source.replace("X", "n"))
}

test "only a list has a length, and a list isn't a size" {
  size = each("len(k)", "len(n)", "len(t)", "len(ys)", "xs")
  expect mistake("library f(k: nat, t: bool, xs: list[n]) costs {size}")
    .starts_with("1: `{size}` isn't one of this function's sizes")
}
