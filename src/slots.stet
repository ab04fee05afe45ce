// Moves some items of a stretch that's already lined up. A slot says where an item is to go, in
// terms of the columns as they were. Items of one slot share a column, and lower slots come first.
import ./alignment { Cell, Column, is_column }
import ./stretches { Stretch, columns_join, is_done_up_to, is_in, is_stretch, line_up }
import ./sums
import ./transcript { Item, Transcript }

// `lane` is a Lane's position, and `order` counts up through the new columns of that lane.
pub type Slot { place: Int, lane: Int, order: Int = 0 }

pub Slot is Ordered

// The column at a place, and then the new ones that may go between it and the next, in that order.
type Lane =
  | column
  | words    // more words, which follow the column's own
  | marks    // the time marks that belong just before the next column
  | carried  // the items of earlier columns that a mark was moved past

// The new slot of each item that has to move.
pub type Moves = Map<Cell, Slot>

pub fn in_column(place: Size) -> Slot { Slot { place, lane: Int(Lane.column) } }

// Returns a new column for time marks, between the one at `place` and the one before it.
pub fn mark_before(place: Size) -> Slot { Slot { place: place - 1, lane: Int(Lane.marks) } }

// Returns a new column straight after this word's.
pub fn Slot.next_word(self) -> Slot {
  Slot { place: @place, lane: Int(Lane.words), order: sums.plus(@order, 1) }
}

// Returns a new column after this mark's, for items of the column at `from`. Carried items keep
// their order, and those that shared a column still do.
pub fn Slot.carrying(self, from: Size) -> Slot {
  Slot { place: @place, lane: Int(Lane.carried), order: from }
}

// Lines up the stretch again with these items moved, and the others as they were.
pub fn rearranged(
  transcripts: [Transcript],
  stretch: Stretch,
  take columns: List<Column>,
  take moves: Moves,
) -> List<Column> {
  proved require is_stretch(transcripts, stretch) and line_up(transcripts, columns, stretch)
  claim line_up(transcripts, result, stretch)

  if moves.is_empty() { return columns }
  for place, column in columns {
    invariant every earlier in columns[..place] {
      every cell in earlier { moves.has(cell) }
    }

    for cell in column { _ = moves.get_or_insert(cell, in_column(place)) }
  }

  in_slot_order(transcripts, stretch, moves)
}

// Merges the listeners' items from the front, so that no slot can put them out of their own order.
fn in_slot_order(
  transcripts: [Transcript],
  stretch: Stretch,
  slots: Map<Cell, Slot>,
) -> List<Column> {
  proved require is_stretch(transcripts, stretch) and every cell: Cell {
    if is_in(cell, stretch) { slots.has(cell) }
  }

  claim line_up(transcripts, result, stretch)

  var columns = List<Column>(), rest = copy stretch
  loop {
    invariant is_done_up_to(transcripts, columns, stretch, rest)

    column = first_column(transcripts, rest, slots) else return columns
    proof columns_join(transcripts, columns, [column], rest.starts)
    rest.skip_past(column)
    columns.push(column)
  }
}

// Returns those of the listeners' first items that have the lowest slot, or none if they have none.
fn first_column(transcripts: [Transcript], stretch: Stretch, slots: Map<Cell, Slot>) -> Column? {
  proved require is_stretch(transcripts, stretch) and every cell: Cell {
    if is_in(cell, stretch) { slots.has(cell) }
  }

  claim if result is some(column) {
    is_column(transcripts, column) and every cell in column {
      is_in(cell, stretch) and cell.index == stretch.starts[cell.listener]
    }
  } else {
    stretch.starts == stretch.ends
  }

  var column: Column = [], lowest: Slot? = none
  for listener, index in stretch.starts {
    invariant column.is_empty() == (lowest is none)

    if index == stretch.ends[listener] { continue }
    cell = Cell { listener, index }
    slot = slots[cell]
    if not (lowest is some(low) and low <= slot) {
      (column, lowest) = ([cell], slot)
    } else if lowest == slot and are_one_kind(cell.item(transcripts), column[0].item(transcripts)) {
      column.push(cell)
    }
  }

  if column.is_empty() { none } else { column }
}

fn are_one_kind(a: Item, b: Item) -> Bool {
  match a {
    :time(_) => b is :time(_)
    :speech(_, _) => b is :speech(_, _)
    :sound(_) => b is :sound(_)
  }
}
