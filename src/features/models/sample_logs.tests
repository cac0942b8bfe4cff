// The tests, lines and logs that the generated tests draw.

// The usual list of main.tests in program order, and one test that isn't in it. Few names and
// places are used, so that they often collide.
pub table SampleTest | text: Str     | fail_bin: Int? {
  cont               | "CONT"        | 9
  leak               | "VDD_LEAK"    | 4
  leak_hi            | "VDD_LEAK_HI" | 5
  unlisted           | "VDD_LEAK_LO" | none
}

pub type Coordinate = Int where -1 <= it <= 1
pub type SampleBin = Int where it is 1 | 4 | 5 | 9

// These can come in any order, so records are also cut short, and lines fall outside them.
pub type SampleLine =
  | lot(is_second: Bool)
  | wafer(is_second: Bool)
  | die(x: Coordinate, y: Coordinate)
  | bin(SampleBin)
  | result(SampleTest, passed: Bool)
  | odd_failure(SampleTest)
  | comment

pub fn SampleLine.fields(self) -> List<Text> {
  match self {
    :lot(is_second) => ["LOT", if is_second { "B" } else { "A" }]
    :wafer(is_second) => ["WAFER", if is_second { "07" } else { "7" }]
    :die(x, y) => ["DIE", "{x}", "{y}"]
    :bin(bin) => ["BIN", "{bin}"]
    :result(test, passed) => ["10", test.text, if passed { "Pass" } else { "fail" }]
    :odd_failure(test) => ["[{test.text}]", "[FAILED]"]
    :comment => ["site", "2"]
  }
}

// A run of lines, which is usually a whole record, so that many logs aren't refused.
pub type Stretch =
  | record(x: Coordinate, y: Coordinate, runs: List<(SampleTest, Bool)>, bin: SampleBin)
  | with_line(x: Coordinate, y: Coordinate, line: SampleLine, bin: SampleBin?)
  | line(SampleLine)

pub type SampleLog = List<Stretch> where it.size <= 6

pub fn lines_of(log: SampleLog) -> List<SampleLine> {
  var lines = List<SampleLine>()
  for stretch in log {
    match stretch {
      :record(x, y, runs, bin) => {
        lines.push(:die(x, y))
        for (test, passed) in runs { lines.push(:result(test, passed)) }
        lines.push(:bin(bin))
      }
      :with_line(x, y, line, bin) => {
        lines.push(:die(x, y))
        lines.push(line)
        if bin is some(logged) { lines.push(:bin(logged)) }
      }
      :line(line) => lines.push(line)
    }
  }

  lines
}

// Random logs seldom have both ids, or a die with every result, so this can add them.
pub data MapLog { log: SampleLog, has_ids: Bool, passes_on_each_die: List<SampleTest> }

pub fn MapLog.lines(self) -> List<SampleLine> {
  var lines: List<SampleLine> = if @has_ids { [:lot(false), :wafer(false)] } else { [] }
  for line in lines_of(@log) {
    lines.push(line)
    if line is :die(_, _) {
      for test in @passes_on_each_die { lines.push(:result(test, true)) }
    }
  }

  lines
}
