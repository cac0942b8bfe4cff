// binaudit --tests FILE [--pass-bin N] [--ignore TEXT]... [--map [--retests] [--hold-bin N]] LOG...
import cli
import io
import model { Bin, Program, Record }
import system
import binning/audit
import binning/bin_map
import binning/map_csv
import binning/report
import scanning/datalog
import scanning/ignore { Prefix }
import scanning/line_ends { Splitter }
import scanning/test_list

// Lists the dies whose logged soft bin isn't the bin of their earliest failing test.
data Options {
  tests: cli.File,       // a CSV file with the columns test and bin, in execution order
  pass_bin: Bin = 1,     // the bin of a die that fails no test
  ignore: IgnoredTexts,  // skip lines that begin with TEXT, even an unlisted test's failure
  map: Bool,             // print a CSV map of every die's final bin in place of the report
  retests: Bool,         // with --map, go by the last record of a die that has a lot and a wafer
  hold_bin: Bin?,        // with --map, park held dies as logged, or in N if unbinned or passed
  logs: Logs,            // the datalogs, or - for standard input
}
  where map or not retests, "--retests only works with --map",
    map or hold_bin is none, "--hold-bin only works with --map"

type Logs = List<cli.FileOrDash> where it.size > 0

type IgnoredTexts = List<cli.AnyText>
  where it.all(text => prefix_of(text) is not none), "TEXT has to have at least one field"

// A log needn't be UTF-8, so it's compared with the very bytes that were typed.
fn prefix_of(text: cli.AnyText) -> Prefix? { Prefix.parse(system.raw_name_bytes(text.text())) }

Options is cli.Cli {
  tests as "--tests FILE", ignore as "--ignore TEXT", logs as "LOG"
}

const exit_clean: u8 = 0
const exit_findings: u8 = 1
const exit_bad_input: u8 = 2
const exit_output_lost: u8 = 3

type BadInput { message: Text }

fn bad_input(file: Str, line: Size?, message: Str) -> BadInput {
  place = if line is some(number) { "{file}:{number}" } else { "{file}" }
  BadInput { message: "{place}: {message}" }
}

fn read_program(options: Options) -> Program {
  tests = test_list.parse(io.read_text(options.tests.path())) catch test_list.BadTestList(e) {
    fail bad_input(options.tests.text(), e.line, e.message)
  }

  Program { tests, pass_bin: options.pass_bin }
}

// `io.Reader.each_line` wouldn't end a line at a lone carriage return.
fn each_line<E>(log: cli.FileOrDash, handle: fn([u8]) fails E) {
  var input = io.reader_or_stdin(log.path()), splitter = Splitter.new()
  while input.fill(1) > 0 {
    splitter.add(input.buffered(), handle)
    input.skip(input.buffered().size)
  }

  splitter.finish(handle)
}

fn read_records(options: Options, program: Program) -> List<Record> {
  // Every log is ended, so that no record is left open, and no refusal is passed over.
  claim if succeeds {
    datalog.Scanner.end_log.calls.size == options.logs.size
      and datalog.Scanner.end_log never failed
      and datalog.Scanner.add_line never failed
  }

  ignored = options.ignore.map(text => prefix_of(text) else panic("each TEXT has a field"))
  var scanner = datalog.Scanner.new(program, ignored)
    else fail bad_input(options.tests.text(), none, "the test names are too large to search for")

  for log in options.logs {
    {
      each_line(log, line => scanner.add_line(line))
      scanner.end_log()
    } catch datalog.BadLog(e) {
      fail bad_input(log.text(), e.line, e.message)
    }
  }

  scanner.records
}

fn log_names(options: Options) -> List<Text> { options.logs.map(log => "{log.text()}") }

// The report or the map, ready to be written. `name` is what an error calls it.
data Answer { name: Text, text: Text, has_findings: Bool }

fn report_on(take records: List<Record>, program: Program, options: Options) -> Answer {
  claim result.text
    == report.tabulate(program, audit.verdicts(program, old records), log_names(options)).render()
  claim result.has_findings
    == not every record in old records { audit.is_clean(record, program, old records) }

  verdicts = audit.verdicts(program, records)
  drop(records)  // A large lot needs the memory for the text.
  findings = report.tabulate(program, verdicts, log_names(options))
  has_findings = findings.row_count() > 0
  Answer { name: "report", text: findings.render(), has_findings }
}

fn map_of(take records: List<Record>, program: Program, options: Options) -> Answer {
  spec by_die = bin_map.rows(program, old records, options.retests)
  spec table = map_csv.tabulate(program, by_die, log_names(options), options.hold_bin)
  claim if succeeds { result.text == map_csv.render(table) }
  claim if succeeds {
    result.has_findings == not every _, row in by_die { row.ruling is :keep(_, _) }
  }

  // The harm to rule out: a held die is parked in the pass bin, and is shipped as good.
  claim if succeeds {
    every cells in table { not map_csv.is_held_in(cells, program.pass_bin) }
  }

  rows = bin_map.rows(program, records, options.retests)
  drop(records)  // A large lot needs the memory for the text.
  if bin_map.holds_in_pass_bin(rows, program, options.hold_bin) {
    fail BadInput { message: "--hold-bin is the pass bin, so a held die would be sorted as good" }
  }

  has_findings = rows.any((_, row) => row.ruling is not :keep(_, _))
  cells = map_csv.tabulate(program, rows, log_names(options), options.hold_bin)
  Answer { name: "map", text: map_csv.render(cells), has_findings }
}

fn answer_to(options: Options) -> Answer {
  // It's the map of the records that were read, or else the report on them.
  claim if succeeds {
    last read_program returned program
      and last read_records returned records
      and if options.map {
        map_of(records, program, options) returned result
      } else {
        report_on(records, program, options) returned result
      }
  }

  program = read_program(options)
  records = read_records(options, program)
  if options.map { return map_of(records, program, options) }
  report_on(records, program, options)
}

fn run(options: Options) -> u8 {
  // That answer is all that's written.
  claim never uses Stdout except [io.write_stdout]
  claim before io.write_stdout(text) {
    last answer_to(options) returned answer and text == answer.text.bytes
  }

  // Once it's written, the exit code is 1 if it has findings, and 0 if it has none.
  claim if succeeds { (result == 3) == io.write_stdout failed _ }
  claim if succeeds and result != 3 {
    io.write_stdout.calls.size == 1
      and last answer_to(options) returned answer
      and result == if answer.has_findings { 1 } else { 0 }
  }

  answer = answer_to(options)
  io.write_stdout(answer.text) catch e {
    return report_error(exit_output_lost, "the {answer.name} is incomplete: {e.unquoted()}")
  }

  if answer.has_findings { exit_findings } else { exit_clean }
}

fn report_error(exit_code: u8, message: Str) -> u8 {
  io.report(exit_code, "binaudit: {system.unquoted_line(message)}")
}

fn main() -> u8 {
  options = cli.read<Options>("binaudit", reject_repeats: true) catch e { return cli.report(e) }
  run(options) catch e {
    match e {
      BadInput(bad) => report_error(exit_bad_input, bad.message)
      io.Error(unreadable) => report_error(exit_bad_input, "{unreadable.unquoted()}")
    }
  }
}
