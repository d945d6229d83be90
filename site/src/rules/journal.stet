// A round is saved as the moves that were made, and never as its flights. Taking it up again plays
// them through the same rules, so no saved text can put a glider where it couldn't have flown.
import json { Json }
import ./air { Column }
import ./evidence { Shift }
import ./landscape { Number, deal }
import ./level { Level }
import ./point { Point }
import ./round { Round }

pub type Move = leg(line: List<Point>) | launch(columns: List<Column>) | give_up
pub Move is Json

pub data Journal {
  level: Level = :first,
  number: Number = 1,
  moves: List<Move> = [],
  columns: List<Column> = [],
  shift: Shift = 0,
}

pub Journal is Json

pub fn Journal.is_same_landscape(self, other: Journal) -> Bool {
  @level == other.level and @number == other.number
}

// The same landscape, as it is before anything is done on it.
pub fn Journal.blank(self) -> Journal { Journal { level: @level, number: @number } }

pub fn Journal.is_blank(self) -> Bool { self == @blank() }

pub fn Journal.replay(self) -> Round {
  var round = Round(deal(@level, @number))
  for move in @moves {
    match move {
      :leg(line) => _ = round.fly_leg(line)
      :launch(columns) => _ = round.launch(columns)
      :give_up => round.give_up()
    }
  }

  round
}

test "a journal survives being saved, and any moves at all can be replayed" (moves: List<Move>) {
  journal = Journal { moves }
  expect json.try_decode<Journal>(json.encode(journal)) == journal
  expect journal.replay().scout_trails().sum(trail => trail.fixes.size) <= 10 * 31
}
