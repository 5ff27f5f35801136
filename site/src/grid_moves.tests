import ./helpers { sheet_of }

test "a ragged block changes the counts under it, and a blank in it clears one" {
  sheet = sheet_of(["1/2=3 4/5=6 7/8", "11/12=13 14/15=16 17/18"])
  corner = Address { trip: 0, stop: 0, measure: :exits }
  expect pasted(sheet, corner, "20\t\t22\r\n23\r\n24\t\t26\t27\r\n")
    == sheet_of(["1/20 4/23=6 7/24", "22/12=13 14/15=16 26/27"])
}

test "a blank line clears one count, and keeps the rows below it in line" {
  corner = Address { trip: 0, stop: 0, measure: :boardings }
  expect pasted(sheet_of(["1/2 3/4 5/6"]), corner, "7\n\n9\n") == sheet_of(["7/2 -/4 9/6"])
}

test "a single cell isn't repeated" {
  corner = Address { trip: 0, stop: 0, measure: :boardings }
  expect pasted(sheet_of(["1/2 3/4"]), corner, "7\n") == sheet_of(["7/2 3/4"])
}
