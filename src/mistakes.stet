// Where a file has a mistake. A transcript and a glossary each have their own type of problem.
import scan

pub data Mistake<P> { line: Int, column: Int, problem: P }

// What a line's reader fails with. `offset` counts bytes from the start of the line.
pub data Fault<P> { offset: Size, problem: P }

pub fn Fault.on_line(take self, index: Size, line: Str) -> Mistake<P> {
  Mistake { line: index + 1, column: scan.position(line, @offset).column, problem: take @problem }
}
