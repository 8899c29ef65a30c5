import ./jobs

fn to(x: Int, y: Int, line: Size) -> Edit { Edit { line, from: Point { x, y } } }

test "only the source changes, however its line is laid out" {
  before = each("repair 1,1 1x1 from ", "\u{feff} repair\t01,1  1x1 from\u{c}\r")
  source = each("?", "1,1", "0001,001")
  after = each("", "\n", "\r\n", " \t\u{c}\r\r\n\n", "# from ?", "  # 1,1 # ? \r\n")
  expect jobs.parse("{before}{source}{after}", 2, 2).repairs.size == 1
  expect apply("{before}{source}{after}", [to(12, 0, line: 1)]) == "{before}12,0{after}"
}

test "other lines stay as they are, even if they read the same" {
  open = "repair 0,0 1x1 from ?"
  expect apply("# {open}\r\n{open}\n\n{open}\r\n{open}", [to(1, 2, line: 2), to(3, 4, line: 5)])
    == "# {open}\r\nrepair 0,0 1x1 from 1,2\n\n{open}\r\nrepair 0,0 1x1 from 3,4"
}

test "a comment keeps its encoding" {
  expect apply(concat(["repair 0,0 1x1 from ? # caf", [0xe9]]), [to(1, 2, line: 1)])
    == concat(["repair 0,0 1x1 from 1,2 # caf", [0xe9]])
}

test "with no edits, any list stays the same" (list: List<u8>) { expect apply(list, []) == list }
