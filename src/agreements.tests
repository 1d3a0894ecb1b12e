import ./samples { php, usd }
import ./sheets { Invalid }

fn agreed_in(rows: Str) -> List<Agreement> {
  var agreements = Map<Text, Agreement>()
  refs: List<Text> = ["P1", "P2"]
  read_agreements("id,partner_ref,bearer,amount,currency\n{rows}", Set.of(refs), edit agreements)
  agreements.values()
}

test "a repeated row counts once, but the same share under another id counts again" {
  share = Agreement { partner_ref: "P1", bearer: :bank, share: php(5) }
  expect agreed_in("1,P1,bank,5,PHP\n2,P2,partner,3,USD\n1, P1 ,bank,5,PHP\n3,P1,bank,5,PHP")
    == [share, Agreement { partner_ref: "P2", bearer: :partner, share: usd(3) }, share]
}

test "a row that can't be used is refused, with its line" {
  (row, message) = each(
    ("2,p1,bank,5,PHP", "the partner has no record under p1"),
    ("2,,bank,5,PHP", "partner_ref is empty"),
    ("2,P1,both,5,PHP", "bearer must be bank or partner, not \"both\""),
    ("2,P1,bank,5,php", "currency must be three capital letters, like USD, not \"php\""),
    ("1,P2,bank,5,PHP", "the id 1 was already used for a different record"),
  )
  expect agreed_in("1,P1,bank,5,PHP\n{row}") fails e and e == Invalid { line: 3, message }
}
