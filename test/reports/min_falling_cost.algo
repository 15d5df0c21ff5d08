function visit(lo: nat, hi: nat):
    for i in lo..hi:
        print(i)

function skip_header(n: nat):
    visit(min(n, 8), 20)
