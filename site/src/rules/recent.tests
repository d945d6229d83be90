import ./landscape { Number }

type Step = open | reload | slide(to_zero: Bool) | give_up
type Visit { landscape: u8, step: Step }

test "the rounds that stay are the six that were last changed" (visits: List<Visit>) {
  var recent = Recent {}

  // The model has every change that was ever made. The visits begin with six rounds in hand.
  var changes = List<Journal>()
  for visit in List.filled_by(6, i => Visit { landscape: u8(i), step: :give_up }) + visits {
    number: Number = 1 + Int(visit.landscape % 9)
    seen = recent.find(LandscapeId { number })
    opened = seen else Journal { number }
    expect recent.keep(opened, seen)

    var journal = copy opened
    match visit.step {
      :open => {}
      :reload => recent = json.decode<Recent>(json.encode(recent))
      :slide(to_zero) => journal.shift = if to_zero { 0 } else { 4 }
      :give_up => if journal.moves.is_empty() { journal.moves.push(:give_up) }
    }

    expect recent.keep(journal, seen)
    if journal != opened { changes.push(journal) }

    var latest = List<Journal>()
    for change in reverse changes {
      is_new = latest.all(kept => kept.number != change.number)
      if is_new and latest.size < 6 { latest.push(change) }
    }

    expect recent.journals == latest.reversed() and recent.to_reopen()?.number == number
  }
}

test "the landscape that was last open is saved in the form that it always has been" {
  text =
    `{"journals":[],"last_open":{"level":"breeze","number":7,"moves":[],"columns":[],"shift":0}}`
  var recent = Recent {}
  expect recent.keep(Journal { level: :breeze, number: 7 }, none)
  expect json.encode(recent) == text and json.decode<Recent>(text) == recent
}

test "a tab that saw no saved round may save over an untouched one, but over no other" {
  shift = each(0, 4)
  var recent = Recent { journals: [Journal { shift }], last_open: LandscapeId {} }
  expect recent.keep(Journal { moves: [:give_up] }, none) == (shift == 0)
}
