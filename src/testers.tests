test "columns are found by name, and others are ignored" {
  expect parse("status,team,id\r\nprotected,a,ann\r\nnew,b,\"bob, jr\"\r\n")
    == [Tester { id: "ann", status: :protected }, Tester { id: "bob, jr", status: :new }]
  expect parse("id,status\n") == []
}

test "a file without its header is refused, even if it's empty" {
  expect parse(each("", "ann,protected\n")) fails Mistake.missing_column("id")
  expect parse("id\nann\n") fails Mistake.missing_column("status")
}

test "a blank or misspelled status doesn't pass as unprotected" {
  status = each("", "protectd", "Protected")
  expect parse("id,status\nann,{status}\n") fails csv.RecordError { column: "status", line: 2, .. }
}

test "each tester has an ID of their own" {
  expect parse("id,status\n,new\n") fails Mistake.blank_id(2)
  expect parse("id,status\nann,new\nann,protected\n") fails Mistake.repeated_id(3, "ann")
}

// What someone might type in a column of notes. Only some of these are a whole cell on one line.
table Note     | typed: Str | is_sound: Bool {
  empty        | ""         | true
  quoted       | `"a, b"`   | true
  quoted_ditto | `""""`     | true
  ditto        | `"`        | false
  inches       | `13"`      | false
  two_lines    | "\"a\nb\"" | false
  quoted_cr    | "\"a\rb\"" | false
  bare_cr      | "a\rb"     | false
}

type Outcome = accepted(List<Tester>) | faulty(line: Int)

fn outcome_of(text: Str) -> Outcome {
  Outcome.accepted(parse(text)) catch e {
    match e {
      csv.ParseError(error) => :faulty(error.line)
      csv.RecordError(error) => :faulty(error.line)
      Mistake(mistake) => {
        line = mistake.message().trim_prefix("line ").cut(':').0.to_int()
        :faulty(line else panic("the message names no line"))
      }
    }
  }
}

test "each line after the header is one tester, or else the first faulty row is named" {
  notes = [each(Note.all), each(Note.all), each(Note.all)]
  ending = each("\n", "\r\n", "\n\n")
  is_note_first = each(false, true)
  var text = ""
  for row, cells in ["id,status", "bob,existing", "ann,protected"] {
    note = notes[row].typed
    text += if is_note_first { "{note},{cells}{ending}" } else { "{cells},{note}{ending}" }
  }

  if notes.find_where(note => not note.is_sound) is some(row) {
    expect outcome_of(text) == :faulty(1 + row * ending.count("\n"))
  } else {
    expect outcome_of(text) == :accepted([
      Tester { id: "bob", status: :existing },
      Tester { id: "ann", status: :protected },
    ])
  }
}

const faulty_rows: List<Text> = [
  "bob ,new",
  " ,new",
  "ann,new",
  "\"a\nb\",new",
  "bob,old",
  "bob",
  "b\"ob,new",
  "\"bob,new",
]

test "of two faulty rows, the first is named" {
  expect outcome_of("id,status\nann,new\n{each(faulty_rows)}\n{each(faulty_rows)}\n") == :faulty(3)
}

test "an ID that's accepted is kept as it's written" {
  id = each("é", "jo ann", "a\t\u{a0}\u{200b}b", "\u{200e}ann\u{ad}", "😀à")
  expect parse("id,status\n{id},new\n") == [Tester { id, status: :new }]
}
