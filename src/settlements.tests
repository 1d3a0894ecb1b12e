import ./samples { php, rate, usd }
import ./sheets { Invalid }

fn settled(rows: Str) -> List<Settlement> {
  var settlements = Map<Text, Settlement>()
  read_settlements("id,payer,amount,currency,rate,pay_currency\n{rows}", edit settlements)
  settlements.values()
}

test "a wire stays in its own currency unless its row records a rate" {
  expect settled("1,bank,100,USD,,\n2,partner,3,USD,56.5,PHP\n1,bank,100,USD,,") == [
    Settlement { payer: :bank, wired: usd(100), rate: none, credited: usd(100) },
    Settlement {
      payer: :partner,
      wired: usd(3),
      rate: rate("USD", "56.5", "PHP"),
      credited: php(170),
    },
  ]
}

test "a wire that can't be credited is refused" {
  row = each(
    "1,us,100,USD,,",
    "1,bank,100,USD,,PHP",
    "1,bank,100,USD,56,",
    "1,bank,1,PHP,0.01,USD",
    "1,bank,9223372036854775807,USD,56,PHP",
  )
  expect settled(row) fails Invalid { line: 2, .. }
}

test "one id can't have two rates, even if they round to the same credit" {
  expect settled("1,bank,1,USD,56.1,PHP\n1,bank,1,USD,56.2,PHP") fails Invalid {
    line: 3,
    message: "the id 1 was already used for a different record",
  }
}
