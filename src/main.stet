// binaudit --tests FILE [--pass-bin N] [--ignore TEXT]... [--map [--retests] [--hold-bin N]] LOG...
import cli
import io
import model { Bin, Program, Record }
import system
import binning/audit
import binning/bin_map
import binning/map_csv
import binning/report
import scanning/datalog
import scanning/ignore { Prefix }
import scanning/line_ends { Splitter }
import scanning/test_list

// Lists the dies whose logged soft bin isn't the bin of their earliest failing test.
data Options {
  tests: cli.File,       // a CSV file with the columns test and bin, in execution order
  pass_bin: Bin = 1,     // the bin of a die that fails no test
  ignore: IgnoredTexts,  // skip lines that begin with TEXT, even an unlisted test's failure
  map: Bool,             // print a CSV map of every die's final bin in place of the report
  retests: Bool,         // with --map, go by the last record of a die that has a lot and a wafer
  hold_bin: Bin?,        // with --map, park held dies as logged, or in N if unbinned or passed
  logs: Logs,            // the datalogs, or - for standard input
}
  where map or not retests, "--retests only works with --map",
    map or hold_bin is none, "--hold-bin only works with --map"

type Logs = List<cli.FileOrDash> where it.size > 0

type IgnoredTexts = List<cli.AnyText>
  where it.all(text => prefix_of(text) is not none), "TEXT has to have at least one field"

// A log needn't be UTF-8, so it's compared with the very bytes that were typed.
fn prefix_of(text: cli.AnyText) -> Prefix? { Prefix.parse(system.raw_name_bytes(text.text())) }

Options is cli.Cli {
  tests as "--tests FILE", ignore as "--ignore TEXT", logs as "LOG"
}

const exit_clean: u8 = 0
const exit_findings: u8 = 1
const exit_bad_input: u8 = 2
const exit_output_lost: u8 = 3

type BadInput { message: Text }

fn bad_input(file: Str, line: Size?, message: Str) -> BadInput {
  place = if line is some(number) { "{file}:{number}" } else { "{file}" }
  BadInput { message: "{place}: {message}" }
}

fn read_program(options: Options) -> Program {
  tests = test_list.parse(io.read_text(options.tests.path())) catch test_list.BadTestList(e) {
    fail bad_input(options.tests.text(), e.line, e.message)
  }

  Program { tests, pass_bin: options.pass_bin }
}

// `io.Reader.each_line` wouldn't end a line at a lone carriage return.
fn each_line<E>(log: cli.FileOrDash, handle: fn([u8]) fails E) {
  var input = io.reader_or_stdin(log.path()), splitter = Splitter.new()
  while input.fill(1) > 0 {
    splitter.add(input.buffered(), handle)
    input.skip(input.buffered().size)
  }

  splitter.finish(handle)
}

fn read_records(options: Options, program: Program) -> List<Record> {
  // Every log is ended, so that no record is left open, and no refusal is passed over.
  claim if succeeds {
    datalog.Scanner.end_log.calls.size == options.logs.size
      and datalog.Scanner.end_log never failed
      and datalog.Scanner.add_line never failed
  }

  ignored = options.ignore.map(text => prefix_of(text) else panic("each TEXT has a field"))
  var scanner = datalog.Scanner.new(program, ignored)
    else fail bad_input(options.tests.text(), none, "the test names are too large to search for")

  for log in options.logs {
    {
      each_line(log, line => scanner.add_line(line))
      scanner.end_log()
    } catch datalog.BadLog(e) {
      fail bad_input(log.text(), e.line, e.message)
    }
  }

  scanner.records
}

fn log_names(options: Options) -> List<Text> { options.logs.map(log => "{log.text()}") }

fn print_report(options: Options) -> u8 {
  // What's written is the report on the records that were read.
  claim before io.write_stdout(text) {
    last read_program returned program
      and last read_records returned records
      and text
        == report.tabulate(program, audit.verdicts(program, records), log_names(options))
          .render().bytes
  }

  // Once it's written, the exit code is 0 if every record is clean, and 1 if any isn't.
  claim if succeeds { (result == 3) == io.write_stdout failed _ }
  claim if succeeds and result != 3 {
    io.write_stdout.calls.size == 1
      and last read_program returned program
      and last read_records returned records
      and result
        == if every record in records { audit.is_clean(record, program, records) } { 0 } else { 1 }
  }

  program = read_program(options)
  verdicts = audit.verdicts(program, read_records(options, program))
  findings = report.tabulate(program, verdicts, log_names(options))
  exit_code = if findings.row_count() == 0 { exit_clean } else { exit_findings }
  io.write_stdout(findings.render()) catch e {
    return report_error(exit_output_lost, "the report is incomplete: {e.unquoted()}")
  }

  exit_code
}

fn print_map(options: Options) -> u8 {
  // What's written is the map of the records that were read.
  claim before io.write_stdout(text) {
    last read_program returned program
      and last read_records returned records
      and text
        == map_csv.render(
          map_csv.tabulate(
            program,
            bin_map.rows(program, records, options.retests),
            log_names(options),
            options.hold_bin,
          )
        ).bytes
  }

  // The harm to rule out: a held die is parked in the pass bin, and is shipped as good.
  claim before io.write_stdout(_) {
    last read_program returned program
      and last map_csv.tabulate returned written
      and every row in written { not map_csv.is_held_in(row, program.pass_bin) }
  }

  // Once it's written, the exit code is 0 if every die keeps its bin, and 1 if any doesn't.
  claim if succeeds { (result == 3) == io.write_stdout failed _ }
  claim if succeeds and result != 3 {
    io.write_stdout.calls.size == 1
      and last bin_map.rows returned written
      and result == if every _, row in written { row.ruling is :keep(_, _) } { 0 } else { 1 }
  }

  program = read_program(options)
  rows = bin_map.rows(program, read_records(options, program), options.retests)
  if bin_map.holds_in_pass_bin(rows, program, options.hold_bin) {
    fail BadInput { message: "--hold-bin is the pass bin, so a held die would be sorted as good" }
  }

  exit_code = if rows.all((_, row) => row.ruling is :keep(_, _)) {
    exit_clean
  } else {
    exit_findings
  }

  cells = map_csv.tabulate(program, rows, log_names(options), options.hold_bin)
  io.write_stdout(map_csv.render(cells)) catch e {
    return report_error(exit_output_lost, "the map is incomplete: {e.unquoted()}")
  }

  exit_code
}

fn run(options: Options) -> u8 {
  // Just one of the two is printed, and the exit code is its own.
  claim never uses Stdout except [print_map, print_report]
  claim if options.map { print_report never called } else { print_map never called }
  claim if succeeds { print_map returned result or print_report returned result }

  if options.map { print_map(options) } else { print_report(options) }
}

fn report_error(exit_code: u8, message: Str) -> u8 {
  io.report(exit_code, "binaudit: {system.unquoted_line(message)}")
}

fn main() -> u8 {
  options = cli.read<Options>("binaudit", reject_repeats: true) catch e { return cli.report(e) }
  run(options) catch e {
    match e {
      BadInput(bad) => report_error(exit_bad_input, bad.message)
      io.Error(unreadable) => report_error(exit_bad_input, "{unreadable.unquoted()}")
    }
  }
}
