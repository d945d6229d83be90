// A round is saved as the moves that were made, and never as its flights. Taking it up again plays
// them through the same rules, so no saved text can put a glider where it couldn't have flown.
import json { Json }
import ./air { Column }
import ./evidence { Shift }
import ./landscape { Number, deal }
import ./level { Level }
import ./point { Point }
import ./round { Round }

pub type Move = leg(line: List<Point>) | launch(columns: List<Column>) | give_up
pub Move is Json

pub data Journal {
  level: Level = :first,
  number: Number = 1,
  moves: List<Move> = [],
  columns: List<Column> = [],
  shift: Shift = 0,
}

pub Journal is Json

// Names a landscape, and says nothing of any round on it.
pub data LandscapeId { level: Level = :first, number: Number = 1 }

// Players' browsers have this saved in the form of a journal.
pub LandscapeId is StandIn {
  fn stand_in(self) -> Journal { @untouched_round() }
  fn from_stand_in(take journal: Journal) -> LandscapeId? { journal.landscape() }
}

// The round as it's dealt, before anything is done in it.
pub fn LandscapeId.untouched_round(self) -> Journal { Journal { level: @level, number: @number } }

pub fn Journal.landscape(self) -> LandscapeId { LandscapeId { level: @level, number: @number } }

pub fn Journal.is_untouched(self) -> Bool { self == @landscape().untouched_round() }

pub fn Journal.replay(self) -> Round {
  var round = Round(deal(@level, @number))
  for move in @moves {
    match move {
      :leg(line) => _ = round.fly_leg(line)
      :launch(columns) => _ = round.launch(columns)
      :give_up => round.give_up()
    }
  }

  round
}

test "a journal survives being saved, and any moves at all can be replayed" (moves: List<Move>) {
  journal = Journal { moves }
  expect json.try_decode<Journal>(json.encode(journal)) == journal
  expect journal.replay().scout_trails().sum(trail => trail.fixes.size) <= 10 * 31
}
