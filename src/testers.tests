test "columns are found by name, and others are ignored" {
  expect parse("status,team,id\r\nprotected,a,ann\r\nnew,b,\"bob, jr \"\r\n")
    == [Tester { id: "ann", status: :protected }, Tester { id: "bob, jr ", status: :new }]
  expect parse("id,status\n") == []
}

test "a file without its header is refused, even if it's empty" {
  expect parse(each("", "ann,protected\n")) fails Mistake.missing_column("id")
  expect parse("id\nann\n") fails Mistake.missing_column("status")
}

test "a blank or misspelled status doesn't pass as unprotected" {
  status = each("", "protectd", "Protected")
  expect parse("id,status\nann,{status}\n") fails csv.RecordError { column: "status", line: 2, .. }
}

test "each tester has an ID of their own" {
  expect parse("id,status\n,new\n") fails Mistake.blank_id(2)
  expect parse("id,status\nann,new\nann,protected\n") fails Mistake.repeated_id(3, "ann")
}
