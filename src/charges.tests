import ./samples { by_bank, judged, paid, php, sent }

test "the bank owes what was paid, up to one promise" {
  expect charge(judged([sent()], [paid(php(5000))]).endings) == php(5000)
  expect charge(judged([sent()], [paid(php(4000))]).endings) == php(4000)
  expect charge(judged([sent()], []).endings) is none

  reissued = [sent(), by_bank(2, "B2", :reissued("B1", none))]
  expect charge(judged(reissued, [paid(php(5000)), paid(php(5000))]).endings) == php(5000)
}
