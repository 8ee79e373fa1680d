type Square = Int where 0 <= it < 1 << 48

test "the square root agrees with the library's" (n: Square) { expect square_root(n) == n.isqrt() }

test "the square root agrees with the library's on either side of each power of two" {
  n = (1 << each(0..48)) + each(-1, 0, 1)
  expect square_root(n) == n.isqrt()
}
