test "numbers are scaled to whole units" {
  expect whole("007").value() == 7
  expect thousandths("1.7").value() == 1700
  expect thousandths("0.001").value() == 1
  expect millionths("12").value() == 12_000_000
  expect signed_millionths("-0.05").value() == -50_000
  expect signed_millionths("-0").value() == 0
  expect whole("0".repeat(100) + "1").value() == 1
}

test "anything else is malformed" {
  bad = each(
    "",
    ".",
    "1.",
    ".5",
    "1.2345",
    "1.0000",
    "1.2.3",
    "+1",
    "1e3",
    "1_0",
    "1,5",
    "-",
    "--1",
    "１",
  )
  expect signed_millionths(bad) fails Problem.malformed
  expect thousandths(bad) fails Problem.malformed
  expect whole(bad) fails Problem.malformed
}

test "only a level has a sign, and a whole has no point" {
  expect millionths("-0") fails Problem.malformed
  expect thousandths("-1") fails Problem.malformed
  expect whole(each("-1", "1.0")) fails Problem.malformed
}

test "a huge number is well formed but out of range, and can still be compared" {
  huge = whole("9".repeat(30))
  expect huge.value() fails Problem.range
  expect whole("1" + "0".repeat(30)).exceeds(huge)
  expect not whole("00" + "9".repeat(30)).exceeds(huge)
}

test "numbers compare as their values do" (a: u32, b: u32) {
  expect whole("0{a}").exceeds(whole("{b}")) == (a > b)
}

test "a name may hold just these bytes" {
  allowed = "abcdefghijklmnopqrstuvwxyzABCDEFGHIJKLMNOPQRSTUVWXYZ0123456789_-"
  byte = u8(each(0..256))
  if allowed.bytes.has(byte) {
    expect parse_name(['a', byte]) == "a{Char(byte)}"
  } else {
    expect parse_name(['a', byte]) fails Problem.malformed
  }
}
