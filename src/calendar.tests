fn stretches(text: Str) -> Stretches { Stretches.read(text) else panic("it's well formed") }

test "a calendar reads back as it was written" {
  text = each("35:100:100,7:200:300", "366:0:0", "1:10000:10000,365:1:1")
  expect "{stretches(text)}" == text
}

expect "{stretches("5:100:100, 2 : 60 : 80")}" == "5:100:100,2:60:80"

test "a malformed calendar isn't read" {
  text = each("", "7", "7:100", "7:100:100:100", "7:100:", "7:100:100,", "7:99.5:100", "7:100%:100")
  expect Stretches.read(text) is none
}

test "a calendar whose days or percentages are out of range isn't read" {
  text = each(
    "0:100:100",
    "7:100:100,0:100:100",
    "7:100:100,-1:100:100",
    "367:100:100",
    "366:100:100,1:100:100",
    "9223372036854775807:100:100,1:100:100",
    "7:-1:100",
    "7:10001:100",
    "7:100:-1",
    "7:100:10001",
  )
  expect Stretches.read(text) is none
}

test "every stretch needs from 2 to 10 million visitors a day, after rounding down" {
  expect stretches("5:100:100,2:20:100").suit_visitors(10)
  expect not stretches("5:100:100,2:19:100").suit_visitors(10)
  expect stretches("5:100:100,2:101:100").suit_visitors(9_900_991)
  expect not stretches("5:100:100,2:101:100").suit_visitors(9_900_992)
}

test "no stretch may take a rate over 100%, however slightly" {
  expect stretches("5:100:100,2:100:250").suit_rate(40)
  expect not stretches("5:100:100,2:100:251").suit_rate(40)
  expect stretches("1:100:101").suit_rate(99.0099)
  expect not stretches("1:100:103").suit_rate(97.0874)
}

test "a calendar starts on day 1, rounds visitors down, and repeats" {
  calendar = Calendar(stretches("2:100:0,1:159:200"), 10)
  (quiet, busy) = (Day { visitors: 10, giving: 0 }, Day { visitors: 15, giving: 200 })
  expect List.filled_by(7, at => calendar.day(at + 1))
    == [quiet, quiet, busy, quiet, quiet, busy, quiet]
}
