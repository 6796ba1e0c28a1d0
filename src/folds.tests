fn split(key: Str, count: FoldCount) -> Split {
  Split { key: HashKey.read(key) else panic("that's a key"), count }
}

const reference_key = "000102030405060708090a0b0c0d0e0f"

test "the fold is SipHash-2-4 of the id, modulo the count, plus one" {
  // These hashes are the first two test vectors of SipHash's reference implementation.
  count = each(2, 5, 1000, 1_000_000_007)
  expect split(reference_key, count).fold_of("") == 0x726fdb47dd0e0e31 % count + 1
  expect split(reference_key, count).fold_of("\u{0}") == 0x74f839c593dc67fd % count + 1
}

test "every byte of an id is hashed, as it's written" {
  // These folds come from a separate implementation of SipHash-2-4.
  many = split(reference_key, 1_000_000_007)
  expect many.fold_of(" Zo\u{eb}, No. 7 ") == 719_430_160
  expect many.fold_of("x".repeat(1000)) == 846_113_323
}

test "consecutive ids spread evenly over the folds" {
  five = split(reference_key, 5)
  var sizes = [0; 5]
  for n in 0..10_000 { sizes[five.fold_of("{n}") - 1] += 1 }
  expect sizes.all(size => 1850 <= size <= 2150)
}

test "another key gives other folds" {
  one = split(reference_key, 5)
  other = split("100102030405060708090a0b0c0d0e0f", 5)
  moved = List.filled_by(1000, n => "{n}").count(id => one.fold_of(id) != other.fold_of(id))
  expect 750 <= moved <= 850
}

test "a key reads back from its text" (key: HashKey) { expect HashKey.read("{key}") == key }

test "a key is exactly 32 hex digits" {
  expect HashKey.read(each("", "00", "{reference_key}00", "g".repeat(32))) is none
}
