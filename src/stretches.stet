// Divides the transcripts into stretches, which are lined up one at a time. The largest lie between
// the times that every listener marked.
import ./alignment { Cell, Column, are_columns, is_placed, is_shared }
import ./transcript { Item, Time, Transcript, are_in_time_order, times_increase }

// Each listener's items from `starts[listener]` up to `ends[listener]`.
pub data Stretch { starts: List<Int>, ends: List<Int> }

pub spec fn is_stretch(transcripts: [Transcript], stretch: Stretch) -> Bool {
  stretch.starts.size == transcripts.size
    and stretch.ends.size == transcripts.size
    and every listener, items in transcripts {
      0 <= stretch.starts[listener] <= stretch.ends[listener] <= items.size
    }
}

pub spec fn is_below(cell: Cell, ends: [Int]) -> Bool {
  cell.listener < ends.size and cell.index < ends[cell.listener]
}

pub spec fn is_in(cell: Cell, stretch: Stretch) -> Bool {
  is_below(cell, stretch.ends) and not is_below(cell, stretch.starts)
}

// The columns have just the items of the stretch, once each and in order.
pub spec fn line_up(transcripts: [Transcript], columns: [Column], stretch: Stretch) -> Bool {
  are_columns(transcripts, columns)
    and every cell: Cell { is_placed(columns, cell) == is_in(cell, stretch) }
}

// `rest` is the end of the stretch, and the columns line up all that comes before it.
pub spec fn is_done_up_to(
  transcripts: [Transcript],
  columns: [Column],
  stretch: Stretch,
  rest: Stretch,
) -> Bool {
  is_stretch(transcripts, rest)
    and rest.ends == stretch.ends
    and rest.starts.size == stretch.starts.size
    and (every listener, start in rest.starts { stretch.starts[listener] <= start })
    and are_columns(transcripts, columns)
    and every cell: Cell {
      is_placed(columns, cell)
        == (is_below(cell, rest.starts) and not is_below(cell, stretch.starts))
    }
}

pub proof fn columns_join(transcripts: [Transcript], front: [Column], back: [Column], ends: [Int]) {
  require are_columns(transcripts, front), are_columns(transcripts, back)
  require every cell: Cell {
    if is_placed(front, cell) { is_below(cell, ends) }
  }

  require every cell: Cell {
    if is_placed(back, cell) { not is_below(cell, ends) }
  }

  claim are_columns(transcripts, front + back)
  claim every cell: Cell {
    is_placed(front + back, cell) == (is_placed(front, cell) or is_placed(back, cell))
  }

  prove every column in front {
    every cell in column { is_placed(front, cell) }
  }

  prove every column in back {
    every cell in column { is_placed(back, cell) }
  }
}

pub fn whole(transcripts: [Transcript]) -> Stretch {
  Stretch { starts: List.filled(transcripts.size, 0), ends: transcripts.map(items => items.size) }
}

pub fn Stretch.items(self, transcripts: [Transcript], listener: Size) -> [Item] {
  proved require is_stretch(transcripts, self) and listener < transcripts.size

  transcripts[listener][@starts[listener]..@ends[listener]]
}

pub fn Stretch.has_marks(self, transcripts: [Transcript]) -> Bool {
  proved require is_stretch(transcripts, self)

  for listener in 0..transcripts.size {
    if @items(transcripts, listener).any(item => item is :time(_)) { return true }
  }

  false
}

// Returns the part before a time that every listener marked in this stretch.
pub fn Stretch.before_time(self, transcripts: [Transcript], time: Time) -> Stretch {
  proved require is_stretch(transcripts, self)
  proved require every listener, items in transcripts {
    any index in @starts[listener]..@ends[listener] { items[index] == :time(time) }
  }

  claim is_stretch(transcripts, result) and result.starts == @starts
  claim every listener, end in result.ends { transcripts[listener].get(end) == :time(time) }

  ends = List.filled_by(transcripts.size, listener => {
    ahead = @items(transcripts, listener).find_where(item => item == :time(time))
    @starts[listener] + (ahead else never)
  })

  Stretch { starts: @starts, ends }
}

// Returns the part before each listener's first speech, which is all of it if they have none.
pub fn Stretch.before_speech(self, transcripts: [Transcript]) -> Stretch {
  proved require is_stretch(transcripts, self)
  claim is_stretch(transcripts, result) and result.starts == @starts
  claim every listener, end in result.ends {
    end == @ends[listener]
      or (end < @ends[listener] and transcripts[listener][end] is :speech(_, _))
  }

  ends = List.filled_by(transcripts.size, listener => {
    items = @items(transcripts, listener)
    @starts[listener] + (items.find_where(item => item is :speech(_, _)) else items.size)
  })

  Stretch { starts: @starts, ends }
}

// Returns each listener's cell just after the stretch.
pub fn Stretch.next_cells(self) -> Column {
  proved require every end in @ends { 0 <= end <= 1 << 56 }

  List.filled_by(@ends.size, listener => Cell { listener, index: @ends[listener] })
}

// Makes the stretch begin just after the column, for each listener who's in that.
pub fn Stretch.skip_past(edit self, column: [Cell]) {
  proved require column.all_distinct(cell => cell.listener)
  proved require every cell in column { cell.listener < @starts.size }
  claim @ends == old @ends and @starts.size == (old @starts).size
  claim every cell in column { @starts[cell.listener] == cell.index + 1 }
  claim every listener, start in @starts {
    start == (old @starts)[listener] or any cell in column { cell.listener == listener }
  }

  for cell in column { @starts[cell.listener] = cell.index + 1 }
}

spec fn is_rising(times: [Time]) -> Bool {
  every j, later in times {
    every i in 0..j { times[i] < later }
  }
}

pub fn shared_times(transcripts: [Transcript]) -> List<Time> {
  proved require are_in_time_order(transcripts)
  claim is_rising(result)
  claim every time: Time { result.has(time) == is_shared(transcripts, time) }

  var shared = times_in(transcripts.first() else return [])
  for at, items in transcripts {
    invariant every time: Time {
      shared.has(time)
        == (transcripts[0].has(:time(time))
          and every done in 0..at { transcripts[done].has(:time(time)) })
    }

    marked = Set.of(times_in(items))
    shared.retain(time => marked.has(time))
  }

  shared
}

fn times_in(items: [Item]) -> List<Time> {
  claim if times_increase(items) { is_rising(result) }
  claim every time: Time { result.has(time) == items.has(:time(time)) }

  items.filter_map(item => if item is :time(time) { time } else { none })
}
