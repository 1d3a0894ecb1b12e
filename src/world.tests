// A model that works forward: it's told what really happened to each remittance, writes the files
// that the two firms would have, and says what the report must show. It calls none of the program.
pub table Fate      | heading: Str {
  delivered         | ""
  refunded          | ""
  both              | "Refunded and collected"
  refunded_twice    | "Refunded and collected"
  amended_then_both | "Refunded and collected"
  old_order_and_fee | "Refunded and collected"
  neither           | "Neither refunded nor collected"
  paid_twice        | "Double payments"
  paid_short        | "Short payouts"
  waiting           | "Families still waiting"
  paid_over         | "Overpaid"
  paid_in_dollars   | "Paid in the wrong currency"
  refunded_short    | "Refunded the wrong amount"
  left_ready        | "Could still be paid again"
  cancelled_unaware | "Collected, but cancelled or reissued by the bank"
  paid_old_order    | "Collected, but cancelled or reissued by the bank"
  completed_old     | "Collected, but cancelled or reissued by the bank"
  topped_up_old     | "Collected, but cancelled or reissued by the bank"
  amended_late      | "Records that contradict each other"
  amended_at_payout | "Records that contradict each other"
  payout_cancelled  | "Records that contradict each other"
  reversed_too_much | "Records that contradict each other"
  just_cancelled    | "Too early to tell"
}

// How the partner records a reissue: by the bank's new reference, by its own old one, or by both.
pub type Habit = quotes | replaces | quotes_and_replaces

pub type Dollars = Int where 1 <= it <= 5000

// What the firms agree of the cash that's held back. The bank bears a third.
pub type Deal = part | whole | too_much

pub data Plan {
  dollars: Dollars,
  fate: Fate,
  reissues: List<Habit>,
  amended_to: Dollars?,
  is_repriced: Bool = false,
  is_miskeyed: Bool = false,  // each firm keys a payment by mistake, and reverses it
  deal: Deal? = none,
}

pub data World {
  bank: List<Text> = [],
  partner: List<Text> = [],
  agreements: List<Text> = [],
  verdicts: List<Text> = [],        // what the summary counts each remittance as
  listed: List<(Text, Text)> = [],  // each heading, with a recipient under it
  dong_owed: Int = 0,
  cents_owed: Int = 0,
  quiet_hours: Int = 0,  // whole hours from the last remittance's latest row to the earlier cutoff
}

// All of these rows are at one moment, in two time zones, so only references can order them.
fn World.bank_row(edit self, row: Str) {
  @bank.push("{@bank.size},2027-01-04T22:00:00-05:00,{row}")
}

fn World.partner_row(edit self, row: Str) {
  @partner.push("{@partner.size},2027-01-05T11:00:00+08:00,{row}")
}

// Payouts come a day later.
fn World.pay(edit self, ref: Str, units: Int, currency: Str = "VND") {
  @partner.push("{@partner.size},2027-01-06T11:00:00+08:00,paid,{ref},,,{units},{currency}")
  @quiet_hours = min(@quiet_hours, 33)
}

// This is at the very moment of any payout.
fn World.payday_bank_row(edit self, row: Str) {
  @bank.push("{@bank.size},2027-01-05T22:00:00-05:00,{row}")
  @quiet_hours = min(@quiet_hours, 33)
}

fn World.top_up(edit self, ref: Str, dong: Int) {
  @partner.push("{@partner.size},2027-01-06T13:00:00+08:00,paid,{ref},,,{dong},VND")
  @quiet_hours = min(@quiet_hours, 31)
}

fn World.cancel_payout(edit self, ref: Str) {
  @partner.push("{@partner.size},2027-01-06T12:00:00+08:00,cancelled,{ref},,,,")
  @quiet_hours = min(@quiet_hours, 32)
}

fn World.reverse_payout(edit self, ref: Str, dong: Int) {
  @partner.push("{@partner.size},2027-01-06T12:00:00+08:00,reversed,{ref},,,{dong},VND")
  @quiet_hours = min(@quiet_hours, 32)
}

fn World.agree(edit self, ref: Str, bearer: Str, units: Int, currency: Str) {
  if units > 0 {
    @agreements.push("{@agreements.size},{ref},{bearer},{units},{currency}")
  }
}

// This is after any payout, and a second after the partner's cutoff.
fn World.late_bank_row(edit self, row: Str) {
  @bank.push("{@bank.size},2027-01-07T07:00:01-05:00,{row}")
  @quiet_hours = 0
}

// The firms use the same texts for references, but for different remittances.
fn World.add(edit self, number: Int, plan: Plan, grace: Int?) {
  @quiet_hours = 57
  var ours = "{number}-0", theirs = "{number + 1}-0"
  @bank_row("sent,{ours},,family{number},{plan.dollars}00,USD,25000,VND")
  @partner_row("received,{theirs},,{ours},,")

  // The bank's system may put a lower rate on a reissue. That would clash with an amendment.
  is_repriced = plan.is_repriced and plan.amended_to is none
  reissue_terms: Text = if is_repriced { "{plan.dollars}00,USD,24000,VND" } else { ",,," }
  for count, habit in plan.reissues {
    new_ours = "{number}-{count + 1}"
    new_theirs = "{number + 1}-{count + 1}"
    @bank_row("cancelled,{ours},,,,,,")
    @bank_row("reissued,{new_ours},{ours},,{reissue_terms}")
    if habit is :quotes { @partner_row("cancelled,{theirs},,,,") }
    @partner_row(match habit {
      :quotes => "received,{new_theirs},,{new_ours},,"
      :replaces => "reissued,{new_theirs},{theirs},,,"
      :quotes_and_replaces => "reissued,{new_theirs},{theirs},{new_ours},,"
    })

    ours = new_ours
    theirs = new_theirs
  }

  var dollars = plan.dollars, dong: Int = plan.dollars * 25_000
  if plan.amended_to is some(amended) {
    dollars = amended
    dong = amended * 25_100
    @bank_row("amended,{ours},,,{dollars}00,USD,25100,VND")
  }

  if plan.fate is :refunded | :both | :refunded_twice | :left_ready | :refunded_short {
    cents = dollars * 100 - if plan.fate is :refunded_short { 1 } else { 0 }
    refund = "refunded,{ours},,,{cents},USD,,"

    // A change of terms has to come before the refund's moment.
    is_changed = plan.is_repriced or plan.amended_to is not none
    if is_changed { @payday_bank_row(refund) } else { @bank_row(refund) }
  }

  if plan.fate is :refunded | :neither | :refunded_short { @partner_row("cancelled,{theirs},,,,") }
  if plan.fate is :delivered | :both | :paid_twice | :cancelled_unaware | :amended_late {
    @pay(theirs, dong)
  }

  if plan.fate is :refunded_twice | :amended_then_both {
    @pay(theirs, dong)
    @late_bank_row("refunded,{ours},,,{dollars}00,USD,,")
  }

  if plan.fate is :amended_then_both {
    @payday_bank_row("amended,{ours},,,{dollars}00,USD,20000,VND")
  }

  if plan.fate is :amended_at_payout {
    @pay(theirs, dong)
    @payday_bank_row("amended,{ours},,,{dollars}00,USD,20000,VND")
  }

  if plan.fate is :payout_cancelled {
    @pay(theirs, dong)
    @cancel_payout(theirs)
  }

  if plan.fate is :reversed_too_much {
    @pay(theirs, dong)
    @reverse_payout(theirs, dong + 1)
  }

  if plan.is_miskeyed and plan.fate is not :reversed_too_much {
    @pay(theirs, 7)
    @reverse_payout(theirs, 7)
    @payday_bank_row("refunded,{ours},,,7,USD,,")
    @late_bank_row("reversed,{ours},,,7,USD,,")
  }

  // The partner hears of the latest order, but not that it then went to someone else.
  is_renamed = plan.fate is :paid_old_order | :completed_old | :old_order_and_fee
  if is_renamed {
    @partner_row("amended,{theirs},,{ours},,")
    @bank_row("reissued,{number}-last,{ours},family{number}b,,,,")
    @pay(theirs, dong)
  }

  if plan.fate is :completed_old { @payday_bank_row("completed,{ours},,,,,,") }
  if plan.fate is :old_order_and_fee { @payday_bank_row("refunded,{number}-last,,,5,USD,,") }

  // The bank answers a short payout with a new order, and the partner with a top-up on the old one.
  if plan.fate is :topped_up_old {
    @partner_row("amended,{theirs},,{ours},,")
    @pay(theirs, dong - 1)
    @payday_bank_row("reissued,{number}-last,{ours},,,,,")
    @top_up(theirs, 1)
  }

  if plan.fate is :paid_twice { @pay("{number + 1}-0", dong) }
  if plan.fate is :paid_short { @pay(theirs, dong - 1) }
  if plan.fate is :paid_over { @pay(theirs, dong + 1) }
  if plan.fate is :paid_in_dollars { @pay(theirs, dong, "USD") }
  if plan.fate is :cancelled_unaware | :just_cancelled { @late_bank_row("cancelled,{ours},,,,,,") }
  if plan.fate is :amended_late { @late_bank_row("amended,{ours},,,{dollars}00,USD,26000,VND") }

  @dong_owed += match plan.fate {
    :delivered | :paid_twice | :paid_over | :cancelled_unaware | :paid_old_order => dong
    :completed_old | :topped_up_old => dong
    :paid_short => dong - 1
    :refunded_twice | :amended_then_both | :old_order_and_fee => 0
    :refunded | :both | :neither | :waiting | :just_cancelled => 0
    :paid_in_dollars | :refunded_short | :left_ready => 0
    :amended_late | :amended_at_payout | :payout_cancelled | :reversed_too_much => 0
  }

  held_back = match plan.fate {
    :both | :paid_twice | :paid_in_dollars => dong
    :amended_late | :amended_at_payout | :payout_cancelled | :reversed_too_much => dong
    :refunded_twice | :amended_then_both | :old_order_and_fee => dong
    :paid_over => 1
    :completed_old | :topped_up_old => 0
    :delivered | :paid_short | :cancelled_unaware | :paid_old_order => 0
    :refunded | :neither | :waiting | :just_cancelled | :refunded_short | :left_ready => 0
  }

  agreed = match plan.deal {
    none => 0
    some(:part) => max(held_back - 1, 0)
    some(:whole) => held_back
    some(:too_much) => held_back + 1
  }

  currency = if plan.fate is :paid_in_dollars { "USD" } else { "VND" }
  @agree("{number + 1}-0", "bank", agreed / 3, currency)
  @agree(theirs, "partner", agreed - agreed / 3, currency)
  is_misfit = agreed > if plan.fate is :payout_cancelled { 0 } else { held_back }
  if not is_misfit and currency == "VND" { @dong_owed += agreed / 3 }
  if not is_misfit and currency == "USD" { @cents_owed += agreed / 3 }
  may_have_too_little = plan.fate is :paid_in_dollars | :reversed_too_much | :old_order_and_fee
  may_close = not may_have_too_little and plan.fate is not :refunded_twice | :amended_then_both
  if not is_misfit and 0 < agreed and agreed == held_back and may_close {
    @verdicts.push("closed")
    return
  }

  verdict = match plan.fate {
    :delivered | :refunded if not is_misfit => plan.fate.name
    :waiting | :just_cancelled if not is_misfit => "pending"
    else => "to act on"
  }

  recipient = if is_renamed { "family{number}b" } else { "family{number}" }
  can_wait = plan.fate.heading is not "Refunded and collected" | "Could still be paid again"
    | "Collected, but cancelled or reissued by the bank"
  if verdict == "to act on" and can_wait and grace is some(hours) and hours > @quiet_hours {
    @verdicts.push("pending")
    @listed.push(("Still settling", recipient))
    return
  }

  @verdicts.push(verdict)
  if not plan.fate.heading.is_empty() { @listed.push((plan.fate.heading, recipient)) }
  if plan.fate is :amended_then_both { @listed.push((Fate.amended_late.heading, recipient)) }
  if is_misfit { @listed.push(("Agreements that don't fit", recipient)) }
}

pub fn World.of(plans: [Plan], grace: Int? = none) -> World {
  var world = World {}
  for number, plan in plans { world.add(number, plan, grace) }
  world
}

// Reads a report back as each heading, with a recipient under it.
pub fn listed_in(report: Str) -> List<(Text, Text)> {
  var listed = List<(Text, Text)>(), heading = ""
  for line in report.lines() {
    before = line.cut_text(" (").0
    if line.starts_with("  family") { listed.push((heading, before.trim())) }
    if not line.starts_with(" ") { heading = before }
  }

  listed
}

pub fn in_dollars(cents: Int) -> Text {
  "USD {(cents / 100).with_commas()}.{(cents % 100).zero_pad(2)}"
}
