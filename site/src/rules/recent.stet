// The rounds that are kept between visits. Every tab saves into the same list.
import json { Json }
import ./journal { Journal }

// Keeping more than one means that opening a friend's link, or playing in a second tab, doesn't
// wipe out a round that's half done.
const most_kept = 6

// The journals are in the order that the player last did something in them. `last_open` is a blank
// one, which only names the landscape for the bare address.
pub data Recent { journals: List<Journal> = [], last_open: Journal? = none }
pub Recent is Json

// The round that's kept for this journal's landscape.
pub fn Recent.find(self, wanted: Journal) -> Journal? {
  @journals.first_where(kept => kept.is_same_landscape(wanted))
}

// Earlier releases saved no `last_open`. They put that landscape last in the list, even if nothing
// had been done on it, so these two allow for that.
pub fn Recent.to_reopen(self) -> Journal? { @last_open else @journals.last() }

fn Recent.played(self) -> List<Journal> {
  if @last_open is none { @journals.filter(kept => not kept.is_blank()) } else { @journals }
}

// Whether saving this round would tell nothing new.
pub fn Recent.is_up_to_date(self, journal: Journal) -> Bool {
  @last_open == journal.blank() and @find(journal) == journal
}

// Saves a round, and returns whether it did. `seen` is the saved copy that the tab last heard of,
// or a blank one if there was none.
pub fn Recent.keep(edit self, journal: Journal, seen: Journal) -> Bool {
  claim if result { @to_reopen() == journal.blank() } else { identical(self, old self) }

  // No save takes back a move, or replaces work that the tab hasn't seen. All others go through.
  claim result == match old @find(journal) {
    some(kept) => kept == seen and journal.moves.starts_with(kept.moves)
    none => true
  }

  // If the player has done nothing, no round is dropped, changed or moved in the order.
  claim if journal == seen { @played() == old @played() }

  // Otherwise this round becomes the latest, and the rest keep their order.
  spec others = (old @played()).filter(kept => not kept.is_same_landscape(journal))
  claim if result and journal != seen {
    @played() == others[if others.size < 6 { 0 } else { 1 }..] + [journal]
  }

  // A round is only dropped once the player has done something in six others since.
  claim every i in 0..others.size {
    @journals.has(others[i]) or (journal != seen and others.size - i >= 6)
  }

  if @find(journal) is some(kept) {
    if kept != seen or not journal.moves.starts_with(kept.moves) { return false }
  }

  @journals = @played()
  @last_open = journal.blank()
  if journal != seen {
    @journals.retain(kept => not kept.is_same_landscape(journal))
    if @journals.size >= most_kept { _ = @journals.remove(0) }
    @journals.push(journal)
  }

  true
}
