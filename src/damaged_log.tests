// Hands a damaged log straight to the scanner, the audit and the report, without running main.
import model { Program }
import binning/audit
import binning/report
import scanning/datalog
import scanning/test_list

// Changes one byte of a valid log, or cuts the log there.
test "a damaged log is audited or refused, without a panic" (position: u16, new_byte: u8?) {
  var log = copy "LOT A\nWAFER 1\nDIE X=0 Y=-1\nCONT PASS\nCONT FAIL\nBIN 9\nDIE 0 1\nBIN 2\n".bytes
  at = Int(position) % log.size
  if new_byte is some(byte) { log[at] = byte } else { log.truncate(at) }

  program = Program { tests: test_list.parse("test,bin\nCONT,9"), pass_bin: 1 }
  var scanner = datalog.Scanner.new(program) else panic("the names are valid")
  {
    for line in log.split('\n') { scanner.add_line(line) }
    scanner.end_log()
  } catch datalog.BadLog(_) {
    return
  }

  expect report.tabulate(program, audit.verdicts(program, scanner.records), ["log"])
    .render()
    .ends_with(" unchecked\n")
}
