import ./bills { BilledSurcharge }
import ./carrier { Bracket, Layout, View, adjustment, laid_out }
import ./refunds
import ./reversals
import ./samples {
  charge_at, charge_with, flowing_from, sample_adjustment, sample_charge, sample_contract,
  sample_shipment, with_freight,
}
import ./shipments { Shipment }

// The differences that the command finds in these lines, for a sample parcel with those
// `surcharges`.
pub fn explained(lines: [Line], surcharges: List<Text> = []) -> List<(Cause, Values, Price)> {
  contract = sample_contract()
  quote = pricing.quote(contract, Shipment { ..sample_shipment(), surcharges })
  found = refunds.findings_of(contract, quote, lines).map(finding => finding.difference)

  // A payment could hide a slip in tracing, so in these examples that has to agree by itself.
  traced = explain(contract, quote, reversals.strike_out(lines).map(entry => entry.line))
  expect traced.size == found.size and traced.all(difference => found.has(difference))

  found.map(difference => (difference.cause, difference.values, difference.effect))
}

test "a right price has nothing to explain, whatever weight and zone are printed" {
  expect explained([charge_at(each(4, 5, 15), each("2", "5"), 16)]).is_empty()
  expect explained([charge_at(8, "2", 16)]).is_empty()
}

test "a wrong weight flows through the discount and the fuel" {
  expect explained([charge_at(8, "5", 20)])
    == [(:weight, :weights(4, 8), Price { freight: 4.00, discount: -1.00, fuel: 0.30 })]
}

test "weight is priced in the right zone, and zone takes the rest" {
  expect explained([charge_at(8, "8", 28)])
    == [(:weight, :weights(4, 8), flowing_from(4)), (:zone, :zones("5", "8"), flowing_from(8))]
}

test "a weight or a zone that's off the table is still the cause" {
  expect explained([charge_at(90, "5", 116)]) == [(:weight, :weights(4, 90), flowing_from(100))]
  expect explained([charge_at(4, "7", 20)]) == [(:zone, :zones("5", "7"), flowing_from(4))]
}

test "a later reweighing replaces the first weight" {
  reweighed = with_freight(Line { ..sample_adjustment(), weight: 15 }, 16)
  expect explained([sample_charge(), reweighed]) == [(:weight, :weights(4, 15), flowing_from(16))]
}

test "a refunded zone isn't blamed, though the refund doesn't name it" {
  refund = with_freight(sample_adjustment(), -12)
  expect explained([charge_at(15, "8", 44), refund])
    == [(:weight, :weights(4, 15), flowing_from(16))]
}

test "nor is a refunded weight" {
  refund = with_freight(sample_adjustment(), -24)
  expect explained([charge_at(15, "8", 44), refund]) == [(:zone, :zones("5", "8"), flowing_from(4))]
}

test "a rate, a discount or fuel may be wrong by itself" {
  expect explained([charge_at(4, "5", 18)]) == [(:rate, :amounts(16, 18), flowing_from(2))]
  expect explained([Line { ..sample_charge(), discount: 0, fuel: 1.60 }])
    == [(:discount, :amounts(-4, 0), Price { discount: 4.00, fuel: 0.40 })]
  expect explained([Line { ..sample_charge(), fuel: 1.50 }])
    == [(:fuel, :amounts(1.20, 1.50), Price { fuel: 0.30 })]
}

test "a surcharge may be undue, too high or left off" {
  expect explained([charge_with("residential", 4, 1.60)])
    == [(:surcharge("residential"), :amounts(0, 4), Price { surcharges: 4.00, fuel: 0.40 })]
  expect explained([charge_with("signature", 7, 1.20)], ["signature"])
    == [(:surcharge("signature"), :amounts(6, 7), Price { surcharges: 1.00 })]
  expect explained([sample_charge()], ["residential"])
    == [(:surcharge("residential"), :amounts(4, 0), Price { surcharges: -4.00, fuel: -0.40 })]
}

test "a surcharge that the contract doesn't list takes the fuel that was charged on it" {
  fuel: Money = each(0.00, 1.80)
  expect explained([charge_with("address", 18, 1.20 + fuel)])
    == [(:surcharge("address"), :amounts(0, 18), Price { surcharges: 18.00, fuel })]
}

test "an unlisted surcharge takes its fuel beside a listed one that bears none" {
  var charge = charge_with("address", 18, 3.00)
  charge.surcharges.push(BilledSurcharge { name: "signature", amount: 6 })
  expect explained([charge]) == [
    (:surcharge("address"), :amounts(0, 18), Price { surcharges: 18.00, fuel: 1.80 }),
    (:surcharge("signature"), :amounts(0, 6), Price { surcharges: 6.00 }),
  ]
}

test "a lump-sum credit stands beside what it refunds" {
  expect explained([charge_at(8, "5", 20), sample_adjustment("10-16", -3.30)]) == [
    (:weight, :weights(4, 8), flowing_from(4)),
    (:credit("10-16"), :neither, Price { credit: -3.30 }),
  ]
}

test "a second charge for the freight is a duplicate, until it's reversed" {
  twice = [sample_charge("10-09"), sample_charge("10-16")]
  expect explained(twice) == [(:duplicate("10-16"), :neither, flowing_from(16))]
  expect explained(twice + [with_freight(sample_adjustment("10-23"), -16)]).is_empty()
}

test "a charge that's reversed and billed again is judged by the new bill" {
  (reversal, again) = (with_freight(sample_adjustment(), -44), charge_at(8, "5", 20))
  later = if each(true, false) { [reversal, again] } else { [again, reversal] }
  expect explained([charge_at(15, "8", 44)] + later) == [(:weight, :weights(4, 8), flowing_from(4))]
}

test "a charge that's refunded as a lump sum and billed again is judged by the new bill" {
  lines = [charge_at(15, "5", 32), sample_adjustment(credit: -26.40), charge_at(8, "5", 20)]
  expect explained(lines) == [(:weight, :weights(4, 8), flowing_from(4))]
}

test "a charge that's reversed on two lines and billed again is judged by the new bill" {
  reversal = laid_out(with_freight(sample_adjustment(), -32), :two_lines)
  expect explained([charge_at(15, "5", 32)] + reversal + [charge_at(4, "8", 20)])
    == [(:zone, :zones("5", "8"), flowing_from(4))]
}

test "so is one that's reversed together with its reweighing" {
  reweighed = with_freight(Line { ..sample_adjustment(), weight: 15 }, 16)
  reversal = with_freight(sample_adjustment(), -32)
  expect explained([sample_charge(), reweighed, charge_at(4, "8", 20), reversal])
    == [(:zone, :zones("5", "8"), flowing_from(4))]
}

test "so is one whose freight is reversed, while its surcharge stands" {
  var first = charge_at(15, "5", 32)
  first.surcharges.push(BilledSurcharge { name: "signature", amount: 6 })
  lines = [first, with_freight(sample_adjustment(), -32), charge_at(4, "8", 20)]
  expect explained(lines, ["signature"]) == [(:zone, :zones("5", "8"), flowing_from(4))]
}

test "a refunded reweighing that cost as much as the charge doesn't hide a later reversal" {
  reweighed = with_freight(Line { ..sample_adjustment(), weight: 15 }, 16)
  rerated = with_freight(sample_adjustment(), 2)
  refund = with_freight(sample_adjustment(), -16)
  later = [sample_adjustment(credit: -14.85), charge_at(4, "8", 20)]
  expect explained([sample_charge(), reweighed, rerated, refund] + later)
    == [(:zone, :zones("5", "8"), flowing_from(4))]
}

test "a refund on each of two charges isn't a reversal, though they add up to one" {
  (heavy, refund) = (charge_at(15, "5", 32), with_freight(sample_adjustment(), -16))
  expect explained([heavy, heavy, refund, refund]) == [
    (:duplicate("10-09"), :neither, flowing_from(32)),
    (:rate, :amounts(16, 0), flowing_from(-16)),
  ]
}

test "a duplicate may be reversed after the parcel is reweighed" {
  reweighed = with_freight(Line { ..sample_adjustment(), weight: 8 }, 4)
  reversal = each(with_freight(sample_adjustment(), -16), sample_adjustment(credit: -13.20))
  expect explained([sample_charge(), sample_charge("10-16"), reweighed, reversal])
    == [(:weight, :weights(4, 8), flowing_from(4))]
}

test "a refunded surcharge isn't blamed when a duplicate costs the same" {
  fee = BilledSurcharge { name: "address", amount: -12 }
  refund = Line { ..sample_adjustment("10-23"), surcharges: [fee], fuel: -1.20 }
  expect explained([charge_with("address", 12, 2.40), sample_charge("10-16"), refund])
    == [(:duplicate("10-16"), :neither, flowing_from(16))]
}

test "a reversed charge isn't blamed when it's billed again as an adjustment" {
  later = [with_freight(sample_adjustment(), -32), with_freight(sample_adjustment(), 18)]
  expect explained([charge_at(15, "5", 32)] + later) == [(:rate, :amounts(16, 18), flowing_from(2))]
}

test "a refunded surcharge isn't blamed when a new one costs the same" {
  refund = Line { ..charge_with("residential", -4, -0.40), kind: :adjustment }
  fee = Line { ..charge_with("address", 4, 0.40), kind: :adjustment }
  later = [refund, fee].map(line => Line { ..line, freight: 0, discount: 0 })
  expect explained([charge_with("residential", 4, 1.60)] + later)
    == [(:surcharge("address"), :amounts(0, 4), Price { surcharges: 4.00, fuel: 0.40 })]
}

test "a refunded zone isn't blamed when a reweighing costs the same" {
  refund = with_freight(Line { ..sample_adjustment(), zone: "5" }, -4)
  reweighed = with_freight(Line { ..sample_adjustment(), weight: 8 }, 4)
  expect explained([charge_at(4, "8", 20), refund, reweighed])
    == [(:weight, :weights(4, 8), flowing_from(4))]
}

test "a reweighing that's taken back isn't blamed, whichever weight the refund gives" {
  reweighed = with_freight(Line { ..sample_adjustment(), weight: 15 }, 12)
  weight: Weight? = each(none, 8, 15)
  refund = with_freight(Line { ..sample_adjustment(), weight }, -12)
  expect explained([charge_at(8, "5", 20), reweighed, refund])
    == [(:weight, :weights(4, 8), flowing_from(4))]
}

test "a charge that states no weight or zone is blamed on its rate" {
  unstated = Line { ..charge_at(4, "5", 20), weight: none, zone: none }
  expect explained([unstated]) == [(:rate, :amounts(16, 20), flowing_from(4))]
}

test "a refunded reweighing isn't blamed when it cost as much as the charge" {
  reweighed = with_freight(Line { ..sample_adjustment(), weight: 15 }, 16)
  rerated = with_freight(sample_adjustment(), 2)
  refund = with_freight(Line { ..sample_adjustment(), weight: 4 }, -16)
  expect explained([sample_charge(), reweighed, rerated, refund])
    == [(:rate, :amounts(16, 18), flowing_from(2))]
}

test "a refunded reweighing isn't blamed when its fuel is refunded on a line of its own" {
  reweighed = with_freight(Line { ..sample_adjustment(), weight: 15 }, 12)
  refund = Line { ..sample_adjustment(), freight: -12, discount: 3 }
  fuel_refund = Line { ..sample_adjustment(), fuel: -0.90 }
  expect explained([charge_at(8, "5", 20), reweighed, refund, fuel_refund])
    == [(:weight, :weights(4, 8), flowing_from(4))]
}

test "a refunded weight isn't blamed when the rate is wrong too" {
  refund = with_freight(sample_adjustment(), -16)
  expect explained([charge_at(15, "5", 34), refund]) == [(:rate, :amounts(16, 18), flowing_from(2))]
}

test "a refunded reweighing isn't blamed when the zone changed in between" {
  heavy = Line { ..sample_adjustment(), weight: 15, zone: "8" }
  later = [(heavy, 24), (sample_adjustment(), -12), (heavy, 12), (heavy, -24)].map(
    ((line, freight)) => with_freight(line, Money.units(freight * 100))
  )
  expect explained([charge_at(4, "8", 20)] + later) == [(:zone, :zones("5", "8"), flowing_from(4))]
}

test "a line with no freight doesn't move the blame, whatever weight and zone it gives" {
  credit = Line { ..sample_adjustment(credit: -5), weight: 4, zone: each("5", "0") }
  expect explained([charge_at(15, "5", 32), credit])[0]
    == (:weight, :weights(4, 15), flowing_from(16))
  expect explained([charge_at(4, "5", 18), Line { ..credit, weight: 15 }])[0]
    == (:rate, :amounts(16, 18), flowing_from(2))
}

test "a charge may have its fuel on a line of its own" {
  fuel = Line { ..sample_charge(), freight: 0, discount: 0 }
  expect explained([fuel, Line { ..sample_charge(), fuel: 0 }]).is_empty()
}

// The carrier gets any of its inputs wrong, and bills the change whenever it alters one.
type Input = weight | zone | rate | discount | surcharge | fuel
type Fate = right | billed | added_later | billed_and_refunded | added_and_refunded

table cause_of(input: Input) -> Cause {
  :weight    => :weight
  :zone      => :zone
  :rate      => :rate
  :discount  => :discount
  :surcharge => :surcharge("residential")
  :fuel      => :fuel
}

fn view_with(wrong: [Input]) -> View {
  View {
    bracket: if wrong.has(:weight) { :heavy } else { :light },
    zone: if wrong.has(:zone) { :far } else { :middle },
    markup: if wrong.has(:rate) { 2 } else { 0 },
    has_low_discount: wrong.has(:discount),
    fees: if wrong.has(:surcharge) {
      [BilledSurcharge { name: "residential", amount: 4 }]
    } else {
      []
    },
    has_winter_fuel: wrong.has(:fuel),
  }
}

fn change_of(before: [Input], after: [Input]) -> Line {
  now = view_with(after).charge()
  adjustment(view_with(before).charge(), now, label: now)
}

fn blamed_and_wrong(fates: [Fate]) -> (List<Cause>, List<Cause>) {
  var wrong = Input.all.filter(input => fates[Int(input)] is :billed | :billed_and_refunded)
  var lines: List<Line> = [view_with(wrong).charge()]
  for input in Input.all {
    if fates[Int(input)] is :added_later | :added_and_refunded {
      lines.push(change_of(wrong, wrong + [input]))
      wrong.push(input)
    }
  }

  for input in Input.all {
    if fates[Int(input)] is :billed_and_refunded | :added_and_refunded {
      left = wrong.filter(other => other != input)
      lines.push(change_of(wrong, left))
      wrong = left
    }
  }

  // Each line lists the surcharge, even where it's 0.00.
  for edit line in lines {
    if line.surcharges.is_empty() {
      line.surcharges.push(BilledSurcharge { name: "residential", amount: 0 })
    }
  }

  blamed = causes_in(lines).map(((cause, _)) => cause)
  (blamed, Input.all.filter(input => wrong.has(input)).map(input => cause_of(input)))
}

test "the inputs that are still wrong are blamed, and none that was refunded" {
  var mixes: List<List<Fate>> = [[]]
  for _ in Input.all {
    mixes = mixes.flat_map(mix => Fate.all.map(fate => mix + [fate]))
  }

  for fates in mixes {
    (blamed, wrong) = blamed_and_wrong(fates)
    expect (fates, blamed) == (fates, wrong)
  }
}

// The carrier changes its mind about a parcel, and isn't careful how it writes that down.
type Scale = Bracket where it is :light | :heavy | :heaviest
data Mistakes { scale: Scale, is_far: Bool, is_dear: Bool, has_fee: Bool }
type ShortLayout = Layout where it != :line_per_column
type Change = reweigh(Scale) | rezone | rerate | fee
type Label = current | previous | original | blank
data Step { change: Change, label: Label, layout: ShortLayout }
data History { first: Mistakes, layout: ShortLayout, steps: [Step?; 5] }

fn Mistakes.view(self) -> View {
  View {
    bracket: @scale,
    zone: if @is_far { :far } else { :middle },
    markup: if @is_dear { 1.20 } else { 0 },
    fees: if @has_fee { [BilledSurcharge { name: "signature", amount: 6 }] } else { [] },
  }
}

fn Mistakes.charge(self) -> Line { @view().charge() }

fn Mistakes.causes(self) -> List<(Cause, Values)> {
  var causes = List<(Cause, Values)>()
  listed = @view().list_price()
  if @scale != :light { causes.push((:weight, :weights(4, @scale.weight))) }
  if @is_far { causes.push((:zone, :zones("5", "8"))) }
  if @is_dear { causes.push((:rate, :amounts(listed, listed + 1.20))) }
  if @has_fee { causes.push((:surcharge("signature"), :amounts(0, 6))) }
  causes
}

// Returns what the carrier believes in the end, and the lines that it billed on the way.
fn play(history: History) -> (Mistakes, List<Line>) {
  first = history.first
  var mistakes = first, lines = laid_out(first.charge(), history.layout)
  for step in history.steps.filter_map(step => step) {
    before = mistakes.charge()
    match step.change {
      :reweigh(scale) => mistakes.scale = scale
      :rezone => mistakes.is_far = not mistakes.is_far
      :rerate => mistakes.is_dear = not mistakes.is_dear
      :fee => mistakes.has_fee = not mistakes.has_fee
    }

    // Nobody could tell a new weight, or the reason for more freight, unless the line says.
    after = mistakes.charge()
    is_news = after.freight > before.freight
      or (after.weight != before.weight
        and mistakes.scale != :light
        and mistakes.scale != first.scale)
    label = match if is_news { Label.current } else { step.label } {
      :current => after
      :previous => before
      :original => first.charge()
      :blank => sample_adjustment()
    }

    lines.append(laid_out(adjustment(before, after, label), step.layout))
  }

  (mistakes, lines)
}

// These are the list's, so a refund may have been taken as a payment and not traced.
fn causes_in(lines: [Line]) -> List<(Cause, Values)> {
  contract = sample_contract()
  refunds.findings_of(contract, pricing.quote(contract, sample_shipment()), lines)
    .map(finding => (finding.difference.cause, finding.difference.values))
}

test "what's wrong in the end is blamed, however the carrier writes its corrections" (
  history: History,
) {
  (mistakes, lines) = play(history)
  expect causes_in(lines) == mistakes.causes()
}

type Reversal = one_line | two_lines | lump_sum

test "nothing is blamed on a billing that was taken back, however it's reversed" (
  undone: History,
  reversal: Reversal,
  is_labeled: Bool,
  is_rebilled_first: Bool,
  again: History,
) {
  (old_mistakes, old_lines) = play(undone)
  label = if is_labeled { old_mistakes.charge() } else { sample_adjustment() }
  itemized = adjustment(old_mistakes.charge(), sample_adjustment(), label)
  refunds: List<Line> = match reversal {
    :one_line | :two_lines =>
      laid_out(itemized, if reversal == :two_lines { :two_lines } else { :one_line })
    :lump_sum => [sample_adjustment(credit: itemized.total())]
  }

  // On one invoice, the new charge is sorted before the reversal.
  (mistakes, lines) = play(again)
  at = if is_rebilled_first { lines.count(line => line.kind == :charge) } else { 0 }
  expect causes_in(old_lines + lines[..at] + refunds + lines[at..]) == mistakes.causes()
}

test "nor is an adjustment that was taken back with it read as a refund of the new billing" {
  again = Mistakes { scale: :light, is_far: true, is_dear: false, has_fee: true }
  steps: [Step?; 5] = [
    Step { change: :reweigh(:light), label: :original, layout: :one_line },
    Step { change: :rezone, label: :previous, layout: :two_lines },
    Step { change: :reweigh(:heavy), label: :previous, layout: :two_lines },
    none,
    none,
  ]

  first = Mistakes { ..again, scale: :heaviest, has_fee: false }
  (mistakes, lines) = play(History { first, layout: :one_line, steps })
  reversal = adjustment(mistakes.charge(), sample_adjustment(), sample_adjustment())
  expect causes_in(lines + [again.charge()] + laid_out(reversal, :two_lines)) == again.causes()
}

test "a duplicate stays in the blame when both charges are put right" (
  mistakes: Mistakes,
  is_labeled: Bool,
) {
  label = if is_labeled { sample_charge() } else { sample_adjustment() }
  refund = adjustment(mistakes.charge(), sample_charge(), label)
  causes = causes_in([mistakes.charge(), mistakes.charge(), refund, refund])
  expect causes.has((:duplicate("10-09"), :neither))
}

test "a surcharge that's out of its season counts as one that the contract doesn't list" {
  var tables = samples.sample_tables()
  tables.surcharges.text =
    "name,amount,fuel,over_weight,over_length,last_day\npeak,2,{each("yes", "no")},1,,2026-10-04"
  contract = contract.parse(tables)
  fuel: Money = each(0.00, 0.20)
  billed = charge_with("peak", 2, 1.20 + fuel)
  expect explain(contract, pricing.quote(contract, sample_shipment()), [billed]) == [
    Difference {
      cause: :surcharge("peak"),
      values: :amounts(0, 2),
      effect: Price { surcharges: 2.00, fuel },
    },
  ]
}
