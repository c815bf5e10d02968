// Why the bills for the parts of a period, or of a fleet, add up to the bill for the whole.
part of costs

proof fn bills_add_up(all: [Line], plan: Plan, parts: [Span], bills: [Bill]) {
  require bills.size == parts.size
  require every index, bill in bills { is_bill_for(bill, plan, all, parts[index]) }
  claim every figure: Figure {
    bills.sum(bill => bill.amount(figure)) == parts.sum(part => amount_of(all, plan, part, figure))
  }

  if parts.size > 0 { bills_add_up(all, plan, parts[1..], bills[1..]) }
}

proof fn parts_add_up(all: [Line], plan: Plan, whole: Span, parts: [Span]) {
  require days.is_cut_into(whole, parts)
  decreases parts.size
  claim every figure: Figure {
    parts.sum(part => amount_of(all, plan, part, figure)) == amount_of(all, plan, whole, figure)
  }

  if parts.size > 1 {
    last = parts[parts.size - 1]
    rest = Span { first: whole.first, last: last.first - 1 }
    parts_add_up(all, plan, rest, parts[..parts.size - 1])
    prove every figure: Figure {
      amount_of(all, plan, whole, figure)
        == amount_of(all, plan, rest, figure) + amount_of(all, plan, last, figure)
    } by {
      halves_add_up(all, plan, rest, last, figure)
    }
  }
}

proof fn halves_add_up(all: [Line], plan: Plan, a: Span, b: Span, figure: Figure) {
  require a.last + 1 == b.first
  claim amount_of(all, plan, Span { first: a.first, last: b.last }, figure)
    == amount_of(all, plan, a, figure) + amount_of(all, plan, b, figure)
}

proof fn waves_and_waiting_add_up(all: [Line], plan: Plan, period: Span) {
  require every line in all { (line.wave is none) == (line.day is none) }
  decreases all.size

  spec in_waves = all.filter(line => line.wave is not none)
  spec waiting = all.filter(line => line.day is none)
  claim every figure: Figure {
    amount_of(all, plan, period, figure) - amount_of(in_waves, plan, period, figure)
      == if figure == :unsupported_days { amount_of(waiting, plan, period, figure) } else { 0 }
  }

  if all.size > 0 { waves_and_waiting_add_up(all[..all.size - 1], plan, period) }
}
