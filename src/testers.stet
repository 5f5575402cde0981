// The list of testers, which is a CSV file with the columns id and status.
import csv

// A new tester has no old group. A protected one is an existing tester who must keep theirs. Staff
// have an old group too, and see every trial from the start.
pub type Status = new | existing | protected | staff

pub data Tester { id: Text, status: Status }

Tester is csv.Csv

pub type Mistake =
  | missing_column(name: Text)
  | line_break(line: Int)
  | blank_id(line: Int)
  | padded_id(line: Int)
  | repeated_id(line: Int, id: Text)

pub fn Mistake.message(self) -> Text {
  match self {
    :missing_column(name) => "the first line has no column named {name}"
    :line_break(line) => "line {line}: a cell has a line break"
    :blank_id(line) => "line {line}: the ID is blank"
    :padded_id(line) => "line {line}: the ID starts or ends with white space"
    :repeated_id(line, id) => "line {line}: {id} is listed twice"
  }
}

const line_breaks = ascii_set("\n\r")

// Like `Reader.next`, but a row has to stay on one line. Otherwise a stray quote could make the
// next lines part of a cell, and hide the testers on them.
fn next_row(edit reader: csv.Reader) -> Bool {
  has_row = reader.next() catch error {
    // Only a line break in a cell can put the error below the line where its row starts.
    if error.line > reader.line { fail Mistake.line_break(reader.line) }
    fail error
  }

  if has_row and reader.row.any(cell => cell.find_in(line_breaks) is not none) {
    fail Mistake.line_break(reader.line)
  }

  has_row
}

// White space is any character that makes an ID blank.
spec fn has_bare_ends(id: [u8]) -> Bool {
  chars = utf8_chars(id)
  chars.size > 0 and not is_blank_char(chars[0]) and not is_blank_char(chars[chars.size - 1])
}

// This goes by `is_blank`, since `Char.is_space` and `unicode.trim` miss the zero-width spaces.
fn is_padded(id: Str) -> Bool {
  claim result == not has_bare_ends(id)

  var all_but_last = id
  _ = all_but_last.next_back()
  (first, last) = (id.first_chars(1), id[all_but_last.size..])
  proof utf8_chars_cut(id, all_but_last.size)
  first.is_blank() or last.is_blank()
}

// IDs are kept exactly as they're written, since the checksum counts every byte.
pub fn parse(text: Str) -> List<Tester> {
  // Otherwise one person could be both protected and not, or be in two exclusive trials.
  claim if succeeds { result.all_distinct(tester => tester.id) }

  // Otherwise a tester's protection could go to an ID that only looks like theirs.
  claim if succeeds {
    every tester in result { has_bare_ends(tester.id) }
  }

  // A named reader starts past its header, so that's checked by a plain one.
  var header = csv.reader(text, ',')
  _ = next_row(edit header)

  var reader = csv.named_reader(text, ',')
  for column in csv.column_names<Tester>() {
    if not reader.names.has(column) { fail Mistake.missing_column(column) }
  }

  var testers = List<Tester>(), seen = Set<Text>()
  while next_row(edit reader) {
    invariant every earlier in testers { seen.has(earlier.id) }

    tester = reader.decode<Tester>()
    if tester.id.is_blank() { fail Mistake.blank_id(reader.line) }
    if is_padded(tester.id) { fail Mistake.padded_id(reader.line) }
    if seen.has(tester.id) { fail Mistake.repeated_id(reader.line, tester.id) }
    seen.add(tester.id)
    testers.push(tester)
  }

  testers
}
