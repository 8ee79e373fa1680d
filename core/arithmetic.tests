type Square = Int where 0 <= it < 1 << 48

test "the square root agrees with the library's" (n: Square) { expect square_root(n) == n.isqrt() }
