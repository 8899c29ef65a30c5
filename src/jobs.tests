import ./samples

test "a list has repairs, scratches, comments and blank lines" {
  list = "\u{feff}# The collar\r\n\r\nrepair 1,2 3x4 from 7,0 # lace\r\n\tscratch  0,5 10x1"
  expect parse(list, 10, 6) == Job {
    width: 10,
    height: 6,
    repairs: [
      Repair {
        area: Rectangle { x: 1, y: 2, width: 3, height: 4 },
        from: Point { x: 7, y: 0 },
        line: 3,
      },
    ],
    scratches: [Rectangle { x: 0, y: 5, width: 10, height: 1 }],
  }
}

test "a source may be left open" {
  expect parse("repair 1,2 3x4 from ?# from 7,0", 10, 6).repairs
    == [Repair { area: Rectangle { x: 1, y: 2, width: 3, height: 4 }, from: none, line: 1 }]
}

test "every scratch is kept, wherever it comes among the repairs" {
  list = "scratch 0,0 1x1\nrepair 1,0 1x1 from 2,0\nscratch 3,0 2x1\nrepair 1,0 1x1 from 2,0"
  job = parse(list, 10, 1)
  expect job.scratches.map(scratch => scratch.x) == [0, 3]
  expect job.repairs.map(repair => repair.line) == [2, 4]
}

test "a job reads back from its list" (seed: u64) {
  job = samples.random_job(seed)
  expect parse(samples.list_for(job), job.width, job.height) == job
}

test "an empty list asks for nothing" { expect parse("", 1, 1).repairs == [] }

test "a comment may be in any encoding" {
  expect parse(concat(["scratch 0,0 1x1 # caf", [0xe9]]), 1, 1).scratches.size == 1
}

test "a comment may end with several CRs" {
  expect parse("# collar\r\r\nscratch 0,0 1x1 # lace\r ", 1, 1).scratches.size == 1
}

test "a comment may go on after any character but a line break" {
  for code in 0..=0x10ffff {
    character = Char.of(u32(code)) else continue
    list = "# collar{character}scratch 0,0 1x1"
    match code {
      0x0a => expect parse(list, 1, 1).scratches.size == 1
      0x0b..=0x0d | 0x85 | 0x2028 | 0x2029 => {
        expect parse(list, 1, 1) fails BadLine { line: 1, mistake: :hidden_line }
        expect parse("scratch 0,0 1x1 # collar{character} \r\n", 1, 1).scratches.size == 1
      }
      else => expect parse(list, 1, 1).scratches.is_empty()
    }
  }
}

test "a mistake is reported with its line" {
  cases: List<(Text, Mistake)> = [
    ("mend 0,0 1x1 from 1,1", :bad_line),
    ("repair 0,0 1x1", :bad_line),
    ("scratch 0,0 1x1 from 1,1", :bad_line),
    ("repair 0,0 1x1 from 1,1\rscratch 1,1 1x1\r", :bad_line),
    ("repair 0,0 1x1 from 1,1 # lace\rscratch 1,1 1x1\r", :hidden_line),
    ("#\r\rrepair 0,0 1x1 from 1,1", :hidden_line),
    ("scratch 0 1x1", :bad_point),
    ("scratch -1,0 1x1", :bad_point),
    ("repair 0,0 1x1 from 1,1,1", :bad_point),
    ("repair 0,0 1x1 from ??", :bad_point),
    ("repair 0,0 1x1 from ?,1", :bad_point),
    ("repair ? 1x1 from 1,1", :bad_point),
    ("repair 9,0 2x1 from ?", :area_outside),
    ("scratch 0,0 1x", :bad_size),
    ("scratch 0,0 0x1", :empty_area),
    ("scratch 0,0 1x0", :empty_area),
    ("scratch 9,0 2x1", :area_outside),
    ("scratch 0,5 1x2", :area_outside),
    ("scratch 70000,0 1x1", :area_outside),
    ("repair 1,0 9223372036854775807x1 from 0,0", :area_outside),
    ("repair 0,0 2x2 from 9,0", :source_outside),
    ("repair 0,0 2x2 from 0,5", :source_outside),
    ("repair 0,0 2x2 from 0,70000", :source_outside),
  ]
  (text, expected) = cases[each(0..cases.size)]
  expect parse("# first\n{text}\n", 10, 6) fails BadLine { line: 2, mistake }
    and mistake == expected
}

test "only the first mistake is reported" {
  expect parse("scratch 0,0 1x1\nscratch 0,0 0x1\nmend", 10, 6) fails BadLine {
    line: 2,
    mistake: :empty_area,
  }
}
