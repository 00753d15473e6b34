// Lemmas about the distances between moments.
part of tally

// Of the three distances between three moments, two are equal, and the third is shorter. The two
// moments that are nearest each other are on the same side of the third.
proof fn compare_distances(other: Moment, a: Moment, b: Moment) {
  spec (to_a, to_b, apart) = (distance(other, a), distance(other, b), distance(a, b))
  claim if to_a > apart { to_b == to_a and (a >= other) == (b >= other) }
  claim if to_a < apart { to_b == apart }
  claim if to_a == apart > 0 { to_b < apart }

  (x, y, z) = (bits_of(other), bits_of(a), bits_of(b))
  prove ((x ^ y) ^ (y ^ z)) == (x ^ z) by bits
  width_of_xor(x ^ y, y ^ z)
  highest_bit_decides(x, y, z)
}

proof fn width_of_xor(x: u64, y: u64) {
  claim if x.bit_width() > y.bit_width() { (x ^ y).bit_width() == x.bit_width() } by bits
  claim if x.bit_width() < y.bit_width() { (x ^ y).bit_width() == y.bit_width() } by bits
  claim if x.bit_width() == y.bit_width() > 0 { (x ^ y).bit_width() < y.bit_width() } by bits
}

proof fn highest_bit_decides(x: u64, y: u64, z: u64) {
  claim if (x ^ y).bit_width() > (y ^ z).bit_width() { (y >= x) == (z >= x) } by bits
}
