type Hundredths = Decimal(2)

const header = "ncols 2\nnrows 2\nxllcorner 100\nyllcorner 200\ncellsize 10\n"
const frame = Frame { columns: 2, rows: 2, west: 100.0, south: 200.0, cell_size: 10.0 }
const no_value = 999_999

// Reads values of up to 1,000 as hundredths.
fn read_grid(text: [u8]) -> Grid<Int> {
  read<Hundredths, Int>(text, "small", value => {
    number = value else return no_value
    if -1000 <= number <= 1000 { number.units } else { none }
  })
}

fn problem(text: [u8]) -> Text {
  _ = read_grid(text) catch e { return e.message }
  "nothing"
}

test "values are rounded to the nearest, however they're written" {
  expect read_grid(header + "55 -3.5\n+.25 7.\n") == Grid { frame, cells: [5500, -350, 25, 700] }
  expect read_grid(header + "55.005 55.0049 -0.005 5.53e1").cells == [5501, 5500, -1, 5530]
  expect read_grid(header + "55.299999237060546875 1e-30 0 -0").cells == [5530, 0, 0, 0]
}

test "a header may be in any order and case, and from Windows" {
  text = "\u{feff}NROWS\t2\r\nNCOLS 2\r\nCellSize 10.0\r\nXLLCENTER 105\r\nYLLCENTER 205\r\n"
  expect read_grid(text + " 1 2\r\n 3 4\r\n") == Grid { frame, cells: [100, 200, 300, 400] }
}

test "a cell has no data if it has the header's value for that, or isn't a number" {
  expect read_grid(header + "-9999 -9999.0 NaN -nan").cells == [no_value; 4]
  expect read_grid(header + "NODATA_value 0\n0 0.00 0.001 1").cells == [no_value, no_value, 0, 100]
  expect read_grid(header + "NODATA_value nan\nnan 1 1 1").cells[0] == no_value
  expect read_grid(header + "NODATA_value -3.4028235e+38\n-3.4028235E38 1 1 1").cells[0] == no_value
  expect problem(header + "NODATA_value -1\n-9999 1 1 1")
    == `row 1, column 1 is "-9999", but must be small`
}

test "a wrong value, or a wrong number of them, is refused" {
  word = each("x", "1,5", "1.2.3", "-", ".", "1-", "inf", "1e99", "1000.01")
  expect problem(header + "1 2 {word} 4") == "row 2, column 1 is \"{word}\", but must be small"
  expect problem(header + "1 2 3\n") == "it ends before row 2, column 2"
  expect problem(header + "1 2 3 4 5") == "it has more values than 2 rows of 2"
}

test "a wrong header is refused" {
  expect problem("") == "expected an Esri ASCII grid, with ncols in its header"
  expect problem(header + "nrows 2") == "the header has nrows twice"
  expect problem(header + "xllcenter 2") == "the header has both xllcorner and xllcenter"
  expect problem(header.replace("200", "north")) == `yllcorner is "north", which isn't a number`
  expect problem(header.replace("200", "nan")) == "yllcorner must be a finite number"
  expect problem(header.replace("size 10", "size 0")) == "cellsize must be above 0"
  expect problem(header.replace("ncols 2", each("ncols 0", "ncols 1.5", "ncols 3e9")))
    == "ncols must be a whole number from 1 to 2,147,483,647"
}

test "a header that promises a huge grid takes no memory for it" {
  expect problem(header.replace("s 2\n", "s 2000000000\n") + "1")
    == "it ends before row 1, column 2"
}

test "frames match only if their cells line up" {
  expect frame.matches(Frame { ..frame, west: 100.001, cell_size: 10.000_001 })
  expect not frame.matches(Frame { ..frame, west: 105.0 })
  expect not frame.matches(Frame { ..frame, south: 199.0 })
  expect not frame.matches(Frame { ..frame, cell_size: 10.1 })
  expect not frame.matches(Frame { ..frame, columns: 4, rows: 1 })
}

test "damage to a grid never causes a panic" (position: u8, new_byte: u8?) {
  var text = concat([header, "NODATA_value -1\n55.25 -1\n1e1 -0.5\n"])
  index = Int(position) % text.size
  if new_byte is some(byte) { text[index] = byte } else { text.truncate(index) }
  _ = problem(text)
}
