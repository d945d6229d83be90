// The rounds that are kept between visits. Every tab saves into the same list.
import json { Json }
import ./journal { Journal, LandscapeId }

// Keeping more than one means that opening a friend's link, or playing in a second tab, doesn't
// wipe out a round that's half done.
const most_kept = 6

// The journals are in the order that the player last did something in them. `last_open` is for the
// bare address.
pub data Recent { journals: List<Journal> = [], last_open: LandscapeId? = none }
pub Recent is Json

// The round that's kept for this landscape.
pub fn Recent.find(self, landscape: LandscapeId) -> Journal? {
  @journals.first_where(kept => kept.landscape() == landscape)
}

// Whether saving this round would tell nothing new.
pub fn Recent.is_up_to_date(self, journal: Journal) -> Bool {
  @last_open == journal.landscape() and @find(journal.landscape()) == journal
}

// Whether a round is just as a tab last saw it. `seen` is the saved copy that the tab last heard
// of. If there was none, what the tab saw was an untouched round.
pub fn is_as_seen(round: Journal, seen: Journal?) -> Bool {
  if seen is some(saved) { round == saved } else { round.is_untouched() }
}

// Saves a round, and returns whether it did.
pub fn Recent.keep(edit self, journal: Journal, seen: Journal?) -> Bool {
  spec before = seen else Journal { level: journal.level, number: journal.number }
  claim if result { @to_reopen() == journal.landscape() } else { identical(self, old self) }

  // No save takes back a move, or replaces work that the tab hasn't seen. All others go through.
  claim result == match old @find(journal.landscape()) {
    some(kept) => kept == before and journal.moves.starts_with(kept.moves)
    none => true
  }

  // If the player has done nothing, no round is dropped, changed or moved in the order.
  claim if journal == before { @without_placeholders() == old @without_placeholders() }

  // Otherwise this round becomes the latest, and the rest keep their order.
  spec others =
    (old @without_placeholders()).filter(kept => kept.landscape() != journal.landscape())
  claim if result and journal != before {
    @without_placeholders() == others[if others.size < 6 { 0 } else { 1 }..] + [journal]
  }

  // A round is only dropped once the player has done something in six others since.
  claim every i in 0..others.size {
    @journals.has(others[i]) or (journal != before and others.size - i >= 6)
  }

  landscape = journal.landscape()
  if @find(landscape) is some(kept) {
    if not is_as_seen(kept, seen) or not journal.moves.starts_with(kept.moves) { return false }
  }

  @journals = @without_placeholders()
  @last_open = landscape
  if not is_as_seen(journal, seen) {
    @journals.retain(kept => kept.landscape() != landscape)
    if @journals.size >= most_kept { _ = @journals.remove(0) }
    @journals.push(journal)
  }

  true
}

// Earlier releases saved no `last_open`. They put that landscape last in the list instead, with an
// untouched round as a placeholder if nothing had been done on it. These two read either form.

pub fn Recent.to_reopen(self) -> LandscapeId? { @last_open else (try @journals.last()).landscape() }

// In today's form, an untouched round is a real one, in which a change was taken back.
fn Recent.without_placeholders(self) -> List<Journal> {
  if @last_open is none { @journals.filter(kept => not kept.is_untouched()) } else { @journals }
}
