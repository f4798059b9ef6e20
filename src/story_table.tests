// Reads the table of a printed story, for the other tests.

pub data Row { number: Text, time: Text, rule: Text, needs: Text, changes: Text }

// The rows follow the heading, a blank line and the names of the columns.
pub fn rows(printed: Str) -> List<Row> {
  printed.lines()[3..].map(line => {
    cells = line.words().list()
    [number, time, rule, needs, ..] = cells else panic("only a row's changes can be empty")
    Row { number, time, rule, needs, changes: cells[4..].join(" ") }
  })
}

// Steps are numbered from 1.
pub fn Row.needed_steps(self) -> List<Int> { @needs.split(',').filter_map(need => need.to_int()) }
