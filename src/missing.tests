// Adds each of `count` names twice.
fn with_names(count: Size, size: Size) -> Missing {
  var missing = Missing.new()
  for i in 0..2 * count { missing.add((i % count).zero_pad(size)) }
  missing
}

test "each name comes out once, in byte order" {
  var missing = Missing.new()
  for name in ["é", "p/a", "p-old", "Z", "p/a", "p"] { missing.add(name) }
  expect missing.into_gone() == :names(["Z", "p", "p-old", "p/a", "é"])
}

test "there may be 50,000 names" {
  expect with_names(50_000, 10).into_gone() is :names(names) and names.size == 50_000
  expect with_names(50_001, 10).into_gone() is :too_many
}

test "the names may have 2,000,000 bytes in all" {
  var missing = with_names(2000, 1000)
  expect not missing.is_too_many
  missing.add("x")
  expect missing.is_too_many
}

test "a name that would fit doesn't make up for one that didn't" {
  var missing = with_names(1999, 1000)
  missing.add("x".repeat(1001))
  missing.add("y")
  expect missing.into_gone() is :too_many
}
