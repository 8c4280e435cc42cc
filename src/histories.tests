// The carrier makes mistakes in a parcel's bills and puts some right. Just the rest are to be
// blamed.
import ./bills { BilledSurcharge, Line }
import ./carrier { Bracket, Layout, View, adjustment, laid_out }
import ./pricing
import ./refunds
import ./samples { sample_adjustment, sample_charge, sample_contract, sample_shipment }
import ./tracing { Cause, Values }

// The causes that the command blames, with their values.
fn causes_in(lines: [Line]) -> List<(Cause, Values)> {
  contract = sample_contract()
  refunds.findings_of(contract, pricing.quote(contract, sample_shipment()), lines)
    .map(finding => (finding.difference.cause, finding.difference.values))
}

// The carrier gets any of its inputs wrong, and bills the change whenever it alters one.
type Input = weight | zone | rate | discount | surcharge | fuel
type Fate = right | billed | added_later | billed_and_refunded | added_and_refunded

table cause_of(input: Input) -> Cause {
  :weight    => :weight
  :zone      => :zone
  :rate      => :rate
  :discount  => :discount
  :surcharge => :surcharge("residential")
  :fuel      => :fuel
}

fn view_with(wrong: [Input]) -> View {
  View {
    bracket: if wrong.has(:weight) { :heavy } else { :light },
    zone: if wrong.has(:zone) { :far } else { :middle },
    markup: if wrong.has(:rate) { 2 } else { 0 },
    has_low_discount: wrong.has(:discount),
    fees: if wrong.has(:surcharge) {
      [BilledSurcharge { name: "residential", amount: 4 }]
    } else {
      []
    },
    has_winter_fuel: wrong.has(:fuel),
  }
}

fn change_of(before: [Input], after: [Input]) -> Line {
  now = view_with(after).charge()
  adjustment(view_with(before).charge(), now, label: now)
}

fn blamed_and_wrong(fates: [Fate]) -> (List<Cause>, List<Cause>) {
  var wrong = Input.all.filter(input => fates[Int(input)] is :billed | :billed_and_refunded)
  var lines: List<Line> = [view_with(wrong).charge()]
  for input in Input.all {
    if fates[Int(input)] is :added_later | :added_and_refunded {
      lines.push(change_of(wrong, wrong + [input]))
      wrong.push(input)
    }
  }

  for input in Input.all {
    if fates[Int(input)] is :billed_and_refunded | :added_and_refunded {
      left = wrong.filter(other => other != input)
      lines.push(change_of(wrong, left))
      wrong = left
    }
  }

  // Each line lists the surcharge, even where it's 0.00.
  for edit line in lines {
    if line.surcharges.is_empty() {
      line.surcharges.push(BilledSurcharge { name: "residential", amount: 0 })
    }
  }

  blamed = causes_in(lines).map(((cause, _)) => cause)
  (blamed, Input.all.filter(input => wrong.has(input)).map(input => cause_of(input)))
}

// The carrier changes its mind about a parcel, and isn't careful how it writes that down.
type Scale = Bracket where it is :light | :heavy | :heaviest
data Mistakes { scale: Scale, is_far: Bool, is_dear: Bool, has_fee: Bool }
type ShortLayout = Layout where it != :line_per_column
type Change = reweigh(Scale) | rezone | rerate | fee
type Label = current | previous | original | blank
data Step { change: Change, label: Label, layout: ShortLayout }
data History { first: Mistakes, layout: ShortLayout, steps: [Step?; 5] }

fn Mistakes.view(self) -> View {
  View {
    bracket: @scale,
    zone: if @is_far { :far } else { :middle },
    markup: if @is_dear { 1.20 } else { 0 },
    fees: if @has_fee { [BilledSurcharge { name: "signature", amount: 6 }] } else { [] },
  }
}

fn Mistakes.charge(self) -> Line { @view().charge() }

fn Mistakes.causes(self) -> List<(Cause, Values)> {
  var causes = List<(Cause, Values)>()
  listed = @view().list_price()
  if @scale != :light { causes.push((:weight, :weights(4, @scale.weight))) }
  if @is_far { causes.push((:zone, :zones("5", "8"))) }
  if @is_dear { causes.push((:rate, :amounts(listed, listed + 1.20))) }
  if @has_fee { causes.push((:surcharge("signature"), :amounts(0, 6))) }
  causes
}

// Returns what the carrier believes in the end, and the lines that it billed on the way.
fn play(history: History) -> (Mistakes, List<Line>) {
  first = history.first
  var mistakes = first, lines = laid_out(first.charge(), history.layout)
  for step in history.steps.filter_map(step => step) {
    before = mistakes.charge()
    match step.change {
      :reweigh(scale) => mistakes.scale = scale
      :rezone => mistakes.is_far = not mistakes.is_far
      :rerate => mistakes.is_dear = not mistakes.is_dear
      :fee => mistakes.has_fee = not mistakes.has_fee
    }

    // Nobody could tell a new weight, or the reason for more freight, unless the line says.
    after = mistakes.charge()
    is_news = after.freight > before.freight
      or (after.weight != before.weight
        and mistakes.scale != :light
        and mistakes.scale != first.scale)
    label = match if is_news { Label.current } else { step.label } {
      :current => after
      :previous => before
      :original => first.charge()
      :blank => sample_adjustment()
    }

    lines.append(laid_out(adjustment(before, after, label), step.layout))
  }

  (mistakes, lines)
}

test "the inputs that are still wrong are blamed, and none that was refunded" {
  var mixes: List<List<Fate>> = [[]]
  for _ in Input.all {
    mixes = mixes.flat_map(mix => Fate.all.map(fate => mix + [fate]))
  }

  for fates in mixes {
    (blamed, wrong) = blamed_and_wrong(fates)
    expect (fates, blamed) == (fates, wrong)
  }
}

test "what's wrong in the end is blamed, however the carrier writes its corrections" (
  history: History,
) {
  (mistakes, lines) = play(history)
  expect causes_in(lines) == mistakes.causes()
}

type Reversal = one_line | two_lines | lump_sum

test "nothing is blamed on a billing that was taken back, however it's reversed" (
  undone: History,
  reversal: Reversal,
  is_labeled: Bool,
  is_rebilled_first: Bool,
  again: History,
) {
  (old_mistakes, old_lines) = play(undone)
  label = if is_labeled { old_mistakes.charge() } else { sample_adjustment() }
  itemized = adjustment(old_mistakes.charge(), sample_adjustment(), label)
  taken_back: List<Line> = match reversal {
    :one_line | :two_lines =>
      laid_out(itemized, if reversal == :two_lines { :two_lines } else { :one_line })
    :lump_sum => [sample_adjustment(credit: itemized.total())]
  }

  // On one invoice, the new charge is sorted before the reversal.
  (mistakes, lines) = play(again)
  at = if is_rebilled_first { lines.count(line => line.kind == :charge) } else { 0 }
  expect causes_in(old_lines + lines[..at] + taken_back + lines[at..]) == mistakes.causes()
}

test "an adjustment that was taken back with its charge isn't read as a refund of the new one" {
  again = Mistakes { scale: :light, is_far: true, is_dear: false, has_fee: true }
  steps: [Step?; 5] = [
    Step { change: :reweigh(:light), label: :original, layout: :one_line },
    Step { change: :rezone, label: :previous, layout: :two_lines },
    Step { change: :reweigh(:heavy), label: :previous, layout: :two_lines },
    none,
    none,
  ]

  first = Mistakes { ..again, scale: :heaviest, has_fee: false }
  (mistakes, lines) = play(History { first, layout: :one_line, steps })
  reversal = adjustment(mistakes.charge(), sample_adjustment(), sample_adjustment())
  expect causes_in(lines + [again.charge()] + laid_out(reversal, :two_lines)) == again.causes()
}

test "a duplicate stays in the blame when both charges are put right" (
  mistakes: Mistakes,
  is_labeled: Bool,
) {
  label = if is_labeled { sample_charge() } else { sample_adjustment() }
  refund = adjustment(mistakes.charge(), sample_charge(), label)
  causes = causes_in([mistakes.charge(), mistakes.charge(), refund, refund])
  expect causes.has((:duplicate("10-09"), :neither))
}
