// What an alignment is: the listeners' items in columns, each of which stands for one moment of the
// recording. A column's index is called its place. align.stet finds an alignment.
import ./likeness { kind_of }
import ./transcript { Item, Time, Transcript }

// The item at `index` in the transcript of `listener`.
pub data Cell { listener: Size, index: Size }

pub fn Cell.item(self, transcripts: [Transcript]) -> read Item {
  proved require is_cell(transcripts, self)

  transcripts[@listener][@index]
}

// A column has at most one cell for each listener, and its items are all of one kind.
pub type Column = List<Cell>

pub spec fn is_cell(transcripts: [Transcript], cell: Cell) -> Bool {
  cell.listener < transcripts.size and cell.index < transcripts[cell.listener].size
}

pub spec fn item_at(transcripts: [Transcript], cell: Cell) -> Item {
  if is_cell(transcripts, cell) { transcripts[cell.listener][cell.index] } else { :sound([]) }
}

pub spec fn is_column(transcripts: [Transcript], column: [Cell]) -> Bool {
  column.size > 0 and column.all_distinct(cell => cell.listener) and every cell in column {
    is_cell(transcripts, cell)
      and kind_of(item_at(transcripts, cell)) == kind_of(item_at(transcripts, column[0]))
  }
}

// Each listener wrote their part of `earlier` before their part of `later`.
pub spec fn precedes(earlier: [Cell], later: [Cell]) -> Bool {
  every a in earlier {
    every b in later { a.listener != b.listener or a.index < b.index }
  }
}

// No item is in two columns, and each listener's items stay in their order.
pub spec fn are_columns(transcripts: [Transcript], columns: [Column]) -> Bool {
  (every column in columns { is_column(transcripts, column) }) and every j in 0..columns.size {
    every i in 0..j { precedes(columns[i], columns[j]) }
  }
}

pub spec fn is_placed(columns: [Column], cell: Cell) -> Bool {
  any column in columns { column.has(cell) }
}

pub spec fn is_shared(transcripts: [Transcript], time: Time) -> Bool {
  transcripts.size > 0 and every items in transcripts { items.has(:time(time)) }
}

// The column is every listener's mark of this time.
pub spec fn is_mark(transcripts: [Transcript], column: [Cell], time: Time) -> Bool {
  column.size == transcripts.size
    and every cell in column { item_at(transcripts, cell) == :time(time) }
}

pub spec fn is_alignment(transcripts: [Transcript], columns: [Column]) -> Bool {
  are_columns(transcripts, columns)
    and (every cell: Cell {
      if is_cell(transcripts, cell) { is_placed(columns, cell) }
    })
    and every time: Time {
      if is_shared(transcripts, time) {
        any column in columns { is_mark(transcripts, column, time) }
      }
    }
}
