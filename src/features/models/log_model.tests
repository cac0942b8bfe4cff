// Compares all that's printed for any two logs, as a report or as a map, with a plain model that
// reads them line by line.
import server/scenarios { CommandResult, run_command, write_file }
import /src/main { held_in_pass_bin, printed_map, refusal, with_tool }
import ./sample_logs { MapLog, SampleBin, SampleLine, SampleLog, SampleTest, lines_of }

// `finding` is the section and the end of the row that the die gets if this is its only record.
// `mapped` is the end of its row in the map if this record stands.
data ModelRecord { die: Text, place: Text, finding: (Text, Text)?, mapped: Text }

// The finding for the DIE line at `start`, which it works out by reading on from there.
fn finding_at(log: [SampleLine], start: Size, name: Str, pass_bin: Int) -> (Text, Text)? {
  var failed = List<SampleTest>()
  for at in start + 1..log.size {
    match log[at] {
      :lot(_) | :wafer(_) | :die(_, _) => break
      :result(_, true) | :comment => {}
      :result(:unlisted, false) =>
        return ("Unchecked", "the failing test isn't in the test list {name}:{at + 1}")
      :odd_failure(_) => {
        reason = "the line mentions a failure, but its result can't be read"
        return ("Unchecked", "{reason} {name}:{at + 1}")
      }
      :result(test, false) => failed.push(test)
      :bin(logged) => {
        first = failed.min_by(test => Int(test))
        correct = first?.fail_bin else pass_bin
        if logged == correct { return none }
        deciding = first?.text else "(no failure)"
        return ("Misbinned", "{logged} {correct} {deciding} {name}:{start + 1}")
      }
    }
  }

  ("Unchecked", "the record has no BIN line {name}:{start + 1}")
}

// The cells from logged_bin on, for the DIE line at `start`.
fn mapped_at(log: [SampleLine], start: Size, name: Str, pass_bin: Int) -> Text {
  rest = log[start + 1..]
  size = rest.find_where(line => line is :lot(_) | :wafer(_) | :die(_, _) | :bin(_)) else rest.size
  body = rest[..size]
  logged = if rest.get(size) is some(:bin(bin)) { "{bin}" } else { "" }
  if finding_at(log, start, name, pass_bin) is some(("Unchecked", details)) {
    (reason, place) = details.cut_last(' ')
    cell = if reason.has(',') { "\"{reason}\"" } else { "{reason}" }
    return "{logged},,hold,{cell},{place else panic("a finding ends with its place")}"
  }

  listed = SampleTest.all.filter(test => test != :unlisted)
  deciding = listed.first_where(test => body.has(:result(test, false)))
  correct = deciding?.fail_bin else pass_bin
  missing = listed.first_where(
    test => not body.has(:result(test, true)) and not body.has(:result(test, false))
  )
  if correct == pass_bin and missing is some(test) {
    return "{logged},,hold,no result for {test.text},{name}:{start + 1}"
  }

  action = if logged == "{correct}" { "keep" } else { "rebin" }
  if action == "rebin" and correct == pass_bin {
    return "{logged},,hold,the tester didn't pass it,{name}:{start + 1}"
  }

  "{logged},{correct},{action},{deciding?.text else ""},{name}:{start + 1}"
}

type Refused { message: Text }

fn model_records(log: [SampleLine], name: Str, pass_bin: Int) -> List<ModelRecord> {
  var records = List<ModelRecord>(), lot = "-", wafer = "-"
  for at, line in log {
    place = "{name}:{at + 1}"
    opener = log[..at].last_where(each => each is :lot(_) | :wafer(_) | :die(_, _) | :bin(_))
    if opener is not some(:die(_, _)) and line is :bin(_) | :result(_, false) {
      word = if line is :bin(_) { "BIN" } else { "FAIL" }
      hint = if line is :bin(_) { "" } else { " (if the line is harmless, skip it with --ignore)" }
      fail Refused {
        message: "{place}: {word} outside a die's record, which runs from DIE to BIN{hint}",
      }
    }

    if line is :lot(_) { lot = line.fields()[1] }
    if line is :wafer(_) { wafer = line.fields()[1] }
    if line is :die(x, y) {
      finding = finding_at(log, at, name, pass_bin)
      mapped = mapped_at(log, at, name, pass_bin)
      records.push(ModelRecord { die: "{lot} {wafer} {x} {y}", place, finding, mapped })
    }
  }

  if records.is_empty() { fail Refused { message: "{name}: no DIE line was found" } }
  records
}

// The whole result, with one space between the report's columns.
fn model_audit(first: [SampleLine], second: [SampleLine], pass_bin: Int) -> CommandResult {
  records = (
    model_records(first, "a.log", pass_bin) + model_records(second, "-", pass_bin)
  ) catch Refused(e) {
    return refusal(e.message)
  }

  var findings = List<(Text, Text)>(), correct = 0
  for die, group in records.group_by(record => record.die) {
    if group.size > 1 {
      findings.push(("Duplicate", "{die} {group.map(record => record.place).join(", ")}"))
    } else if group[0].finding is some((title, details)) {
      findings.push((title, "{die} {details}"))
    } else {
      correct += 1
    }
  }

  var stdout = ""
  var summary = "{(correct + findings.size).with_noun("die", "dies")}: {correct} correct"
  for (title, headings) in [
    ("Misbinned", "Logged bin Correct bin Deciding test Where"),
    ("Duplicate", "Where"),
    ("Unchecked", "Reason Where"),
  ] {
    rows = findings.filter(finding => finding.0 == title).map(finding => finding.1)
    if rows.size > 0 {
      stdout.add("{title}\nLot Wafer X Y {headings}\n{rows.join("\n")}\n\n")
    }

    summary.add(", {rows.size} {title.lower_ascii()}")
  }

  CommandResult {
    exit_code: if findings.is_empty() { 0 } else { 1 },
    stdout: "{stdout}{summary}\n",
  }
}

test "all that's printed for two logs agrees with a plain model" (
  first: SampleLog,
  second: SampleLog,
  pass_bin: SampleBin,
  style: u8,
) with scenarios {
  marks = [" ", "\t", ",", "; ", ":", "=", " | ", "\",\"", "\u{c}"]
  mark = marks[style % 9]
  line_end = if style % 2 == 0 { "\r\n" } else { "\n" }
  texts =
    [first, second].map(log => lines_of(log).map(line => line.fields().join(mark)).join(line_end))

  with_tool(() => {
    write_file("a.log", texts[0])
    ran = run_command("--tests tests.csv --pass-bin {pass_bin} a.log -", input: texts[1])
    stdout = ran.stdout.split('\n').map(line => line.words().list().join(" ")).join("\n")
    expect CommandResult { ..ran, stdout }
      == model_audit(lines_of(first), lines_of(second), pass_bin)
  })
}

fn model_map(
  first: [SampleLine],
  second: [SampleLine],
  pass_bin: Int,
  retests: Bool,
  hold_bin: Int?,
) -> CommandResult {
  records = (
    model_records(first, "a.log", pass_bin) + model_records(second, "-", pass_bin)
  ) catch Refused(e) {
    return refusal(e.message)
  }

  var rows = List<Text>()
  for at, record in records {
    if records[..at].any(earlier => earlier.die == record.die) { continue }
    own = records.filter(other => other.die == record.die)
    ids = record.die.words().map(word => if word == "-" { "" } else { "{word}" })
    var ending = if own.size == 1 or (retests and not ids.has("")) {
      own[own.size - 1].mapped
    } else {
      ",,hold,duplicate,\"{own.map(other => other.place).join(", ")}\""
    }

    if hold_bin is some(n) and ending.cut_text(",,hold,") is (logged, some(rest)) {
      bin = if logged == "" or logged == "{pass_bin}" { "{n}" } else { "{logged}" }
      if bin == "{pass_bin}" { return refusal(held_in_pass_bin) }
      ending = "{logged},{bin},hold,{rest}"
    }

    rows.push("{ids.join(",")},{own.size},{ending}")
  }

  printed_map(if rows.all(row => row.contains(",keep,")) { 0 } else { 1 }, rows.join("\n"))
}

test "the map of two logs agrees with a plain model" (
  first: MapLog,
  second: MapLog,
  pass_bin: SampleBin,
  hold_bin: SampleBin,
) with scenarios {
  texts = [first, second].map(log => log.lines().map(line => line.fields().join(" ")).join("\n"))
  with_tool(() => {
    write_file("a.log", texts[0])
    for retests in [false, true] {
      options = "--pass-bin {pass_bin} --map {if retests { "--retests" } else { "" }}"
      expect run_command("--tests tests.csv {options} a.log -", input: texts[1])
        == model_map(first.lines(), second.lines(), pass_bin, retests, none)
      expect run_command(
        "--tests tests.csv {options} --hold-bin {hold_bin} a.log -",
        input: texts[1],
      ) == model_map(first.lines(), second.lines(), pass_bin, retests, hold_bin)
    }
  })
}
