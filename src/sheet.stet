// Reads a CSV file whose columns are found by their headings, as a census and a regions file are.
import csv
import ./naming { name_key }

pub type Problem = not_utf8 | not_csv(csv.ErrorKind) | hidden_row | missing_column(Text)

pub data InvalidSheet { line: Int, problem: Problem }

InvalidSheet is Shown {
  fn text(self) -> Text {
    reason = match @problem {
      :not_utf8 => "the text isn't UTF-8"
      :not_csv(kind) => "{kind.message()}"
      :hidden_row => "a quote runs on to another line, and may be hiding a row"
      :missing_column(name) => "the header has no column called \"{name}\""
    }

    "line {@line}: {reason}"
  }
}

// `headings` has the key of each column's name.
pub type Sheet { reader: csv.Reader, headings: List<Text>, is_header_wrapped: Bool }

// Reads the header. The rows then come from `next`.
pub fn open(bytes: [u8]) -> Sheet {
  text = bytes.utf8()
    else fail InvalidSheet { line: first_line_not_utf8(bytes), problem: :not_utf8 }
  var reader = csv.reader(text, ',')
  _ = read_row(edit reader)  // An empty file has a header with no cells.
  if may_hide_a_row(reader.row) {
    fail InvalidSheet { line: reader.line, problem: :hidden_row }
  }

  headings = reader.row.map(heading => name_key(heading))
  is_header_wrapped = is_wrapped(reader.row)
  Sheet { reader, headings, is_header_wrapped }
}

// Returns the position of the one column that has this name.
pub fn Sheet.column(self, name: Text) -> Size {
  if @headings.count(key => key == name) > 1 { fail @invalid(:not_csv(:duplicate_column)) }
  @headings.find(name) else fail @invalid(:missing_column(name))
}

// Moves to the next row, or returns false if there are no more.
pub fn Sheet.next(edit self) -> Bool {
  if not read_row(edit @reader) { return false }

  cells = @reader.row
  if cells.size != @headings.size { fail @invalid(:not_csv(:wrong_cell_count)) }

  // Stray quotes may have widened a wrapped header, and then it doesn't say how long a row is.
  if may_hide_a_row(cells) or (@is_header_wrapped and is_wrapped(cells)) {
    fail @invalid(:hidden_row)
  }

  true
}

pub fn Sheet.cells(self) -> [Text] { @reader.row }

// The line on which the current row begins.
pub fn Sheet.line(self) -> Int { @reader.line }

fn Sheet.invalid(self, take problem: Problem) -> InvalidSheet {
  InvalidSheet { line: @line(), problem }
}

fn read_row(edit reader: csv.Reader) -> Bool {
  reader.next() catch csv.ParseError { line, kind } {
    fail InvalidSheet { line, problem: :not_csv(kind) }
  }
}

fn first_line_not_utf8(bytes: [u8]) -> Int {
  at = bytes.split('\n').list().find_where(line => line.utf8() is none)
    else panic("lines of UTF-8 join up to UTF-8")
  at + 1
}

// Two stray quotes, such as ditto marks, make one cell of all that's between them. If that joins
// two rows, the cells hold a line break and a whole row's commas.
fn may_hide_a_row(cells: [Text]) -> Bool {
  is_wrapped(cells) and cells.sum(text => text.count(",")) >= cells.size - 1
}

// A lone CR ends a line too. The reader refuses one only outside quotes.
fn is_wrapped(cells: [Text]) -> Bool { cells.any(text => text.has('\n') or text.has('\r')) }
