// The rounds that are kept between visits. Every tab saves into the same list.
import json { Json }
import ./journal { Journal }

// Keeping more than one means that opening a friend's link, or playing in a second tab, doesn't
// wipe out a round that's half done.
const most_kept = 6

// The oldest comes first. A blank round takes no other's place, and is only kept while it's the
// latest, so that the bare address can return to its landscape.
pub data Recent { journals: List<Journal> = [] }
pub Recent is Json

// The round that's kept for this journal's landscape.
pub fn Recent.find(self, wanted: Journal) -> Journal? {
  @journals.first_where(kept => kept.is_same_landscape(wanted))
}

// The rounds that the player has done something in, from the least recent.
fn Recent.played(self) -> List<Journal> { @journals.filter(kept => not kept.is_blank()) }

// Saves a round, and returns whether it did. `seen` is the saved copy that the tab last heard of.
pub fn Recent.keep(edit self, journal: Journal, seen: Journal?) -> Bool {
  claim if result { @journals.last() == journal } else { identical(self, old self) }
  claim if result {
    every kept in @journals { kept == journal or not kept.is_same_landscape(journal) }
  }

  // No save takes back a move, or replaces work that the tab hasn't seen. All others go through.
  claim result == match old @find(journal) {
    some(kept) => kept == seen and journal.moves.starts_with(kept.moves)
    none => true
  }

  // If the player has done nothing, no round is dropped, changed or brought nearer to being
  // dropped.
  spec is_untouched = if seen is some(before) { journal == before } else { journal.is_blank() }
  claim if is_untouched { @played() == old @played() }

  // Work on another landscape is only dropped for six newer rounds that each have work in them.
  spec others =
    (old @journals).filter(kept => not kept.is_blank() and not kept.is_same_landscape(journal))
  claim every i in 0..others.size {
    @journals.has(others[i]) or (not journal.is_blank() and others.size - i >= 6)
  }

  if @find(journal) is some(kept) {
    if kept != seen or not journal.moves.starts_with(kept.moves) { return false }
  }

  @journals.retain(kept => not kept.is_blank() and not kept.is_same_landscape(journal))
  if not journal.is_blank() and @journals.size >= most_kept { _ = @journals.remove(0) }
  @journals.push(journal)
  true
}
