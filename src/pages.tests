import ./samples { gifts, page, usual_gifts }

expect gifts("25:3, 7.5 : 1").text() == "25.00:3,7.50:1"
expect gifts("25:3,7.5:1").average() == 20.625

test "gifts that make no sense are refused" {
  expect Gifts.read(each("", "25", "25:", ":3", "25:3,", "25:1:1", "x:1", "25:1.5")) is none
}

test "gifts that are out of range are refused" {
  expect Gifts.read(each("0:1", "-5:1", "0.001:1", "1000000000.01:1", "5:0", "5:-1")) is none
  expect Gifts.read("5:1000000000,6:1") is none
  expect Gifts.read(each("5:1000000000,5:1", "5:2,5:0", "5:2,5:-1")) is none
}

expect gifts("50:1,25:2,50.0:3,7:1,25.00:4").text() == "50.00:4,25.00:6,7.00:1"
expect gifts("5:999999999,5:1").text() == "5.00:1000000000"

test "a repeated amount is one size, where it first appears" (first: (u8, u8), more: [(u8, u8)]) {
  listed = ([first] + more).map(((amount, count)) => (Int(amount) % 6 + 1, Int(count) + 1))
  var due = List<Text>()
  for at, (amount, _) in listed {
    if listed[..at].any(earlier => earlier.0 == amount) { continue }
    due.push("{amount}.00:{listed.filter(gift => gift.0 == amount).sum(gift => gift.1)}")
  }

  written = listed.map(((amount, count)) => "{amount}{["", ".0", ".00"][count % 3]}:{count}")
  expect gifts(written.join(",")).text() == due.join(",")
}

test "the usual top leaves out at most one gift in a hundred" {
  expect gifts(usual_gifts).usual_top() == 250
  expect gifts("900:1,10:99").usual_top() == 10
  expect gifts("900:1,10:98").usual_top() == 900
  expect gifts("10:1").usual_top() == 10
}

test "the better page raises more money, whichever has more donors" {
  pair = Pair { a: page(4, "10:1"), b: page(2, "10:99,2010:1") }
  expect pair.better() == :b
  expect pair.gap().is_near(0.2, 1e-12)
  expect Pair { a: pair.b, b: pair.a }.better() == :a
}

test "different pages can tie exactly" {
  pair = Pair { a: page(3, "0.1:1"), b: page(1, "0.2:7,0.4:7") }
  expect pair.better() is none
  expect pair.gap() == 0.0
}

test "the largest pages can be compared" {
  a = page(100, "1000000000:1000000000")
  expect Pair { a, b: page(100, "1000000000:999999999,999999999.99:1") }.better() == :a
}

test "a cap can tie the pages exactly, or reverse them" {
  pair = Pair { a: page(3, "0.1:1"), b: page(1, "0.2:7,9:7") }
  expect pair.better(0.41) == :b and pair.better(0.4) is none and pair.better(0.39) == :a
}

test "a cap can hide the last cent between the largest pages" {
  a = page(100, "1000000000:1000000000")
  pair = Pair { a, b: page(100, "1000000000:999999999,999999999.98:1") }
  expect pair.better(999_999_999.99) == :a and pair.better(999_999_999.98) is none
}
