import ./landscape { Number }

type Step = open | reload | slide(to_zero: Bool) | give_up
type Visit { landscape: u8, step: Step }

test "the rounds that stay are the six that were last changed" (visits: List<Visit>) {
  var recent = Recent {}

  // The model has every change that was ever made. The visits begin with six rounds in hand.
  var changes = List<Journal>()
  for visit in List.filled_by(6, i => Visit { landscape: u8(i), step: :give_up }) + visits {
    number: Number = 1 + Int(visit.landscape % 9)
    seen = recent.find(Journal { number }) else Journal { number }
    expect recent.keep(seen, seen)

    var journal = copy seen
    match visit.step {
      :open => {}
      :reload => recent = json.decode<Recent>(json.encode(recent))
      :slide(to_zero) => journal.shift = if to_zero { 0 } else { 4 }
      :give_up => if journal.moves.is_empty() { journal.moves.push(:give_up) }
    }

    expect recent.keep(journal, seen)
    if journal != seen { changes.push(journal) }

    var latest = List<Journal>()
    for change in reverse changes {
      is_new = latest.all(kept => kept.number != change.number)
      if is_new and latest.size < 6 { latest.push(change) }
    }

    expect recent.journals == latest.reversed() and recent.to_reopen()?.number == number
  }
}
