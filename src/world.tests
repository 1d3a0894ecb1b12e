// A model that works forward: it's told what really happened to each remittance, writes the files
// that the two firms would have, and says what the report must show. It calls none of the program.
import time

// What happened to a remittance in the end. `World.live_out` tells each one's story.
pub type Fate =
  | delivered
  | refunded
  | waiting
  | just_cancelled
  | neither
  | both
  | refunded_twice
  | amended_then_both
  | paid_twice
  | paid_short
  | paid_over
  | paid_in_dollars
  | refunded_short
  | left_ready
  | cancelled_unaware
  | paid_old_order
  | completed_old
  | old_order_and_fee
  | topped_up_old
  | amended_late
  | amended_at_payout
  | payout_cancelled
  | reversed_too_much

table Heading    | can_be_put_off: Bool | text: Str {
  both           | false                | "Refunded and collected"
  neither        | true                 | "Neither refunded nor collected"
  paid_twice     | true                 | "Double payments"
  paid_short     | true                 | "Short payouts"
  paid_over      | true                 | "Overpaid"
  wrong_currency | true                 | "Paid in the wrong currency"
  wrong_refund   | true                 | "Refunded the wrong amount"
  left_ready     | false                | "Could still be paid again"
  overlooked     | false                | "Collected, but cancelled or reissued by the bank"
  contradictory  | true                 | "Records that contradict each other"
  misfit         | true                 | "Agreements that don't fit"
  waiting        | true                 | "Families still waiting"
  too_early      | true                 | "Too early to tell"
}

// The model's tests give this as the partner's cutoff, and the bank's is later.
const earlier_cutoff = "2027-01-07T12:00:00Z"

// The moments that rows are written at, in each firm's time zone. Many rows share one, so only
// references can order them. Only the bank writes a row past the partner's cutoff.
pub table Stage   | bank_time: Str              | partner_time: Str {
  sending         | "2027-01-04T22:00:00-05:00" | "2027-01-05T11:00:00+08:00"
  payday          | "2027-01-05T22:00:00-05:00" | "2027-01-06T11:00:00+08:00"
  hour_after      | "2027-01-05T23:00:00-05:00" | "2027-01-06T12:00:00+08:00"
  two_hours_after | "2027-01-06T00:00:00-05:00" | "2027-01-06T13:00:00+08:00"
  past_cutoff     | "2027-01-07T07:00:01-05:00" | "2027-01-07T20:00:01+08:00"
}

// The longest grace that has ended by the earlier cutoff, if the latest row is at this stage.
pub fn Stage.quiet_hours(self) -> Int { max((moment(earlier_cutoff) - moment(@bank_time)) / 1h, 0) }

fn moment(text: Str) -> Moment { time.parse(text) else panic("the model's times are valid") }

// How the partner records a reissue: by the bank's new reference, by its own old one, or by both.
pub type Habit = quotes | replaces | quotes_and_replaces

pub type Dollars = Int where 1 <= it <= 5000

// What the firms agree of the cash that's held back. The bank bears a third.
pub type Deal = part | whole | too_much

pub data Plan {
  dollars: Dollars,
  fate: Fate,
  reissues: List<Habit>,
  amended_to: Dollars?,
  is_repriced: Bool = false,
  is_miskeyed: Bool = false,  // each firm keys a payment by mistake, and reverses it
  deal: Deal? = none,
}

pub data World {
  bank: List<Text> = [],
  partner: List<Text> = [],
  agreements: List<Text> = [],
  verdicts: List<Text> = [],        // what the summary counts each remittance as
  listed: List<(Text, Text)> = [],  // each heading, with a recipient under it
  dong_owed: Int = 0,
  cents_owed: Int = 0,
  latest: Stage = :sending,  // of the rows of the remittance that's being added
}

// A remittance once it has been sent, reissued and amended.
data Order {
  number: Int,
  ours: Text,    // the bank's latest reference
  theirs: Text,  // the partner's
  first_theirs: Text,
  cents: Int,
  dong: Int,
  refund_stage: Stage,  // the earliest at which a refund is after every change of terms
}

// What the report must say of a fate, before any agreement or grace.
data Truth {
  headings: List<Heading> = [],
  verdict: Text = "to act on",
  owed: Int = 0,  // in dong
  held_back: Int = 0,
  held_in: Text = "VND",
  can_be_shared: Bool = true,  // agreements on the cash that's held back count
  can_close: Bool = false,     // and sharing all of it closes the case
  reversals_count: Bool = true,
  is_renamed: Bool = false,
}

fn World.add(edit self, number: Int, plan: Plan, grace: Int?) {
  @latest = :sending
  order = @send(number, plan)
  var truth = @live_out(plan.fate, order)
  if plan.is_miskeyed and truth.reversals_count { @miskey(order) }
  if plan.deal is some(deal) { @make_deal(deal, order, edit truth) }
  @dong_owed += truth.owed

  recipient = if truth.is_renamed { "family{number}b" } else { "family{number}" }
  can_wait = truth.verdict == "to act on" and truth.headings.all(heading => heading.can_be_put_off)
  if can_wait and grace is some(hours) and hours > @latest.quiet_hours() {
    @verdicts.push("pending")
    @listed.push(("Still settling", recipient))
  } else {
    @verdicts.push(truth.verdict)
    for heading in truth.headings { @listed.push((heading.text, recipient)) }
  }
}

// The firms use the same texts for references, but for different remittances.
fn World.send(edit self, number: Int, plan: Plan) -> Order {
  first_theirs = "{number + 1}-0"
  var ours = "{number}-0", theirs = first_theirs
  @bank_row(:sending, "sent,{ours},,family{number},{plan.dollars}00,USD,25000,VND")
  @partner_row(:sending, "received,{theirs},,{ours},,")

  // The bank's system may put a lower rate on a reissue. That would clash with an amendment.
  is_repriced = plan.is_repriced and plan.amended_to is none
  reissue_terms: Text = if is_repriced { "{plan.dollars}00,USD,24000,VND" } else { ",,," }
  for count, habit in plan.reissues {
    new_ours = "{number}-{count + 1}"
    new_theirs = "{number + 1}-{count + 1}"
    @bank_row(:sending, "cancelled,{ours},,,,,,")
    @bank_row(:sending, "reissued,{new_ours},{ours},,{reissue_terms}")
    if habit is :quotes { @partner_row(:sending, "cancelled,{theirs},,,,") }
    @partner_row(:sending, match habit {
      :quotes => "received,{new_theirs},,{new_ours},,"
      :replaces => "reissued,{new_theirs},{theirs},,,"
      :quotes_and_replaces => "reissued,{new_theirs},{theirs},{new_ours},,"
    })

    ours = new_ours
    theirs = new_theirs
  }

  var cents: Int = plan.dollars * 100, dong: Int = plan.dollars * 25_000
  if plan.amended_to is some(dollars) {
    cents = dollars * 100
    dong = dollars * 25_100
    @bank_row(:sending, "amended,{ours},,,{cents},USD,25100,VND")
  }

  is_changed = plan.is_repriced or plan.amended_to is not none
  refund_stage: Stage = if is_changed { :payday } else { :sending }
  Order { number, ours, theirs, first_theirs, cents, dong, refund_stage }
}

// Each arm writes one fate's rows, and says what must come of them.
fn World.live_out(edit self, fate: Fate, order: Order) -> Truth {
  Order { number, ours, theirs, first_theirs, cents, dong, refund_stage } = order
  match fate {
    :delivered => {
      @pay(theirs, dong)
      Truth { verdict: "delivered", owed: dong }
    }
    :refunded => {
      @refund(refund_stage, ours, cents)
      @partner_row(:sending, "cancelled,{theirs},,,,")
      Truth { verdict: "refunded" }
    }
    :waiting => Truth { headings: [:waiting], verdict: "pending" }
    :just_cancelled => {
      @bank_row(:past_cutoff, "cancelled,{ours},,,,,,")
      Truth { headings: [:too_early], verdict: "pending" }
    }
    :neither => {
      @partner_row(:sending, "cancelled,{theirs},,,,")
      Truth { headings: [:neither] }
    }
    :both => {
      @refund(refund_stage, ours, cents)
      @pay(theirs, dong)
      Truth { headings: [:both], held_back: dong, can_close: true }
    }
    :refunded_twice => {
      @refund(refund_stage, ours, cents)
      @pay(theirs, dong)
      @refund(:past_cutoff, ours, cents)
      Truth { headings: [:both], held_back: dong }
    }
    :amended_then_both => {
      @pay(theirs, dong)
      @bank_row(:payday, "amended,{ours},,,{cents},USD,20000,VND")
      @refund(:past_cutoff, ours, cents)
      Truth { headings: [:both, :contradictory], held_back: dong }
    }
    :paid_twice => {
      @pay(theirs, dong)
      @pay(first_theirs, dong)
      Truth { headings: [:paid_twice], owed: dong, held_back: dong, can_close: true }
    }
    :paid_short => {
      @pay(theirs, dong - 1)
      Truth { headings: [:paid_short], owed: dong - 1 }
    }
    :paid_over => {
      @pay(theirs, dong + 1)
      Truth { headings: [:paid_over], owed: dong, held_back: 1, can_close: true }
    }
    :paid_in_dollars => {
      @partner_row(:payday, "paid,{theirs},,,{dong},USD")
      Truth { headings: [:wrong_currency], held_back: dong, held_in: "USD" }
    }
    :refunded_short => {
      @refund(refund_stage, ours, cents - 1)
      @partner_row(:sending, "cancelled,{theirs},,,,")
      Truth { headings: [:wrong_refund] }
    }
    :left_ready => {
      @refund(refund_stage, ours, cents)
      Truth { headings: [:left_ready] }
    }
    :cancelled_unaware => {
      @pay(theirs, dong)
      @bank_row(:past_cutoff, "cancelled,{ours},,,,,,")
      Truth { headings: [:overlooked], owed: dong }
    }
    :paid_old_order => {
      @pay_former_recipient(order)
      Truth { headings: [:overlooked], owed: dong, is_renamed: true }
    }
    :completed_old => {
      @pay_former_recipient(order)
      @bank_row(:payday, "completed,{ours},,,,,,")
      Truth { headings: [:overlooked], owed: dong, is_renamed: true }
    }
    :old_order_and_fee => {
      @pay_former_recipient(order)
      @refund(:payday, "{number}-last", 5)
      Truth { headings: [:both], held_back: dong, is_renamed: true }
    }
    :topped_up_old => {
      // The bank answers a short payout with a new order, and the partner tops up the old one.
      @partner_row(:sending, "amended,{theirs},,{ours},,")
      @pay(theirs, dong - 1)
      @bank_row(:payday, "reissued,{number}-last,{ours},,,,,")
      @partner_row(:two_hours_after, "paid,{theirs},,,1,VND")
      Truth { headings: [:overlooked], owed: dong }
    }
    :amended_late => {
      @pay(theirs, dong)
      @bank_row(:past_cutoff, "amended,{ours},,,{cents},USD,26000,VND")
      Truth { headings: [:contradictory], held_back: dong, can_close: true }
    }
    :amended_at_payout => {
      @pay(theirs, dong)
      @bank_row(:payday, "amended,{ours},,,{cents},USD,20000,VND")
      Truth { headings: [:contradictory], held_back: dong, can_close: true }
    }
    :payout_cancelled => {
      @pay(theirs, dong)
      @partner_row(:hour_after, "cancelled,{theirs},,,,")
      Truth { headings: [:contradictory], held_back: dong, can_be_shared: false }
    }
    :reversed_too_much => {
      @pay(theirs, dong)
      @partner_row(:hour_after, "reversed,{theirs},,,{dong + 1},VND")
      Truth { headings: [:contradictory], held_back: dong, reversals_count: false }
    }
  }
}

// The partner hears of the latest order, but not that it then went to someone else.
fn World.pay_former_recipient(edit self, order: Order) {
  @partner_row(:sending, "amended,{order.theirs},,{order.ours},,")
  @bank_row(:sending, "reissued,{order.number}-last,{order.ours},family{order.number}b,,,,")
  @pay(order.theirs, order.dong)
}

fn World.miskey(edit self, order: Order) {
  @pay(order.theirs, 7)
  @partner_row(:hour_after, "reversed,{order.theirs},,,7,VND")
  @refund(:payday, order.ours, 7)
  @bank_row(:past_cutoff, "reversed,{order.ours},,,7,USD,,")
}

fn World.make_deal(edit self, deal: Deal, order: Order, edit truth: Truth) {
  agreed = match deal {
    :part => truth.held_back - 1
    :whole => truth.held_back
    :too_much => truth.held_back + 1
  }

  if agreed <= 0 { return }
  banks_share = agreed / 3
  @agree(order.first_theirs, "bank", banks_share, truth.held_in)
  @agree(order.theirs, "partner", agreed - banks_share, truth.held_in)
  if deal is :too_much or not truth.can_be_shared {
    truth.headings.push(:misfit)
    truth.verdict = "to act on"
    return
  }

  if truth.held_in == "USD" { @cents_owed += banks_share } else { truth.owed += banks_share }
  if deal is :whole and truth.can_close {
    truth.headings.clear()
    truth.verdict = "closed"
  }
}

fn World.bank_row(edit self, stage: Stage, row: Str) {
  @bank.push("{@bank.size},{stage.bank_time},{row}")
  if Int(stage) > Int(@latest) { @latest = stage }
}

fn World.partner_row(edit self, stage: Stage, row: Str) {
  @partner.push("{@partner.size},{stage.partner_time},{row}")
  if Int(stage) > Int(@latest) { @latest = stage }
}

fn World.pay(edit self, ref: Str, dong: Int) { @partner_row(:payday, "paid,{ref},,,{dong},VND") }

fn World.refund(edit self, stage: Stage, ref: Str, cents: Int) {
  @bank_row(stage, "refunded,{ref},,,{cents},USD,,")
}

fn World.agree(edit self, ref: Str, bearer: Str, units: Int, currency: Str) {
  if units > 0 {
    @agreements.push("{@agreements.size},{ref},{bearer},{units},{currency}")
  }
}

pub fn World.of(plans: [Plan], grace: Int? = none) -> World {
  var world = World {}
  for number, plan in plans { world.add(number, plan, grace) }
  world
}

// Reads a report back as each heading, with a recipient under it.
pub fn listed_in(report: Str) -> List<(Text, Text)> {
  var listed = List<(Text, Text)>(), heading = ""
  for line in report.lines() {
    before = line.cut_text(" (").0
    if line.starts_with("  family") { listed.push((heading, before.trim())) }
    if not line.starts_with(" ") { heading = before }
  }

  listed
}

pub fn in_dollars(cents: Int) -> Text {
  "USD {(cents / 100).with_commas()}.{(cents % 100).zero_pad(2)}"
}
