// What the player believes about the air and the gauge.
import extra/undo
import ../rules/air { Column }
import ../rules/evidence { Shift }
import ../rules/journal { Journal }

pub var shift: Shift = 0
pub var columns = List<Column>()
var history = undo.History<List<Column>>.new()

pub live can_undo = @history.can_undo()

pub fn start(journal: Journal) {
  @shift = journal.shift
  @columns = journal.columns[..min(journal.columns.size, journal.level.columns)].list()
  @history.clear()
}

pub fn set_shift(ticks: Int) { @shift = Shift.of(ticks) else return }

pub fn set_columns(sketch: List<Column>) { @history.change(edit @columns, it => it = copy sketch) }

pub fn erase_column(index: Size) {
  @history.change(edit @columns, it => if index < it.size { _ = it.remove(index) })
}

pub fn undo_sketch() { @history.undo(edit @columns) }

pub fn redo_sketch() { @history.redo(edit @columns) }
