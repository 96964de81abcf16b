test "a label's code reads back" (label: Label) { expect Label.from_code(label.code()) == label }

test "a code that names no cheese is refused" {
  for code in ["", "mild", "mild-", "mild-0", "mild-1000", "mild--3", "brie-7", "mild-7-7"] {
    expect Label.from_code(code) is none
  }
}
