// Finds the listeners' words that the transcript leaves out.
import ./alignment { Cell, Column, is_alignment, is_cell, item_at }
import ./merge { Vote }
import ./poll
import ./transcript { Transcript }
import ./vote { is_backed }

// A word that no vote kept, by any of its alternatives. `place` is the index of its own column,
// even if it went to a second vote.
pub data Loss { cell: Cell, place: Size }

spec fn is_word(transcripts: [Transcript], cell: Cell) -> Bool {
  item_at(transcripts, cell) is :speech(_, guesses)
    and any guess in guesses { guess.key is :word(_) }
}

spec fn keeps(transcripts: [Transcript], vote: Vote, cell: Cell) -> Bool {
  vote.cells.has(cell)
    and vote.entry is :speech(_, decision)
    and is_backed(decision, poll.guesses_at(transcripts, cell))
}

spec fn is_lost(transcripts: [Transcript], votes: [Vote], cell: Cell) -> Bool {
  is_word(transcripts, cell) and not any vote in votes { keeps(transcripts, vote, cell) }
}

// The losses are just the words that none of the votes keeps.
pub spec fn are_losses(transcripts: [Transcript], votes: [Vote], losses: [Loss]) -> Bool {
  every cell: Cell {
    (any loss in losses { loss.cell == cell }) == is_lost(transcripts, votes, cell)
  }
}

pub spec fn are_cells(transcripts: [Transcript], losses: [Loss]) -> Bool {
  every loss in losses { is_cell(transcripts, loss.cell) }
}

spec fn are_found(transcripts: [Transcript], votes: [Vote], cells: [Cell], losses: [Loss]) -> Bool {
  every cell in cells {
    if is_lost(transcripts, votes, cell) {
      any loss in losses { loss.cell == cell }
    }
  }
}

// Returns them in order of place.
pub fn find(transcripts: [Transcript], columns: [Column], votes: [Vote]) -> List<Loss> {
  proved require is_alignment(transcripts, columns)
  proved require every vote in votes { alignment.is_column(transcripts, vote.cells) }
  claim are_cells(transcripts, result) and are_losses(transcripts, votes, result)

  is_kept = kept_items(transcripts, votes)
  var losses = List<Loss>()
  for place, column in columns {
    for cell in column {
      invariant every loss in losses { is_lost(transcripts, votes, loss.cell) }
      invariant every earlier in columns[..place] { are_found(transcripts, votes, earlier, losses) }

      if is_kept[cell.listener][cell.index] { continue }
      if cell.item(transcripts) is :speech(_, guesses)
          and guesses.any(guess => guess.key is :word(_)) {
        losses.push(Loss { cell, place })
      }
    }
  }

  losses
}

spec fn is_table_of(flags: [List<Bool>], transcripts: [Transcript]) -> Bool {
  flags.size == transcripts.size
    and every listener, items in transcripts { flags[listener].size == items.size }
}

fn kept_items(transcripts: [Transcript], votes: [Vote]) -> List<List<Bool>> {
  proved require every vote in votes { alignment.is_column(transcripts, vote.cells) }
  claim is_table_of(result, transcripts)
  claim every cell: Cell {
    if is_cell(transcripts, cell) {
      result[cell.listener][cell.index] == any vote in votes { keeps(transcripts, vote, cell) }
    }
  }

  var is_kept = transcripts.map(items => List.filled(items.size, false))
  for at, vote in votes {
    // An item is flagged just if one of the votes so far keeps it.
    invariant every cell: Cell {
      if is_cell(transcripts, cell) {
        is_kept[cell.listener][cell.index]
          == any each in votes[..at] { keeps(transcripts, each, cell) }
      }
    }

    :speech(_, decision) = vote.entry else continue
    spec before = is_kept
    for done, cell in vote.cells {
      invariant every each: Cell {
        if is_cell(transcripts, each) {
          is_kept[each.listener][each.index]
            == (before[each.listener][each.index]
              or (vote.cells[..done].has(each) and keeps(transcripts, vote, each)))
        }
      }

      if decision.is_backed_by(cell.item(transcripts).guesses()) {
        is_kept[cell.listener][cell.index] = true
      }
    }
  }

  is_kept
}
