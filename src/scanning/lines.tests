import model { Test }

fn classify(line: [u8]) -> Line {
  names: List<Text> = ["VDD_LEAK", "VDD_LEAK_HI", "DIE X", "FAIL SAFE", ":VDD_LEAK LO", ":BIN ID"]
  program = Program { tests: names.map(name => Test { name, fail_bin: 5 }), pass_bin: 1 }
  vocabulary = Vocabulary.new(program) else panic("the names are valid")
  vocabulary.classify(line)
}

test "a keyword that begins a line says what the line is" {
  expect classify("LOT A123.1") == :lot("A123.1")
  expect classify("WAFER: 07") == :wafer("07")
  expect classify(each("DIE 3 -4", "DIE X=3 Y=-4", "  DIE,+3,-04\r")) == :die(3, -4)
  expect classify(each("BIN 7", "\tBIN=007 ")) == :bin(7)
  expect classify(each("", "HARD BIN 7", "BINNING done", "Die size 3 4")) == :other
}

test "a keyword's line has to be exact" {
  expect classify(each("LOT", "LOT A WAFER 7")) fails Keyword.lot
  expect classify(concat(["WAFER ", [u8(0xff)]])) fails Keyword.wafer
  expect classify(each("DIE 3", "DIE 3 4 5", "DIE Y=3 X=4", "DIE 1.5 2")) fails Keyword.die
  expect classify("DIE 99999999999999999999 0") fails Keyword.die
  expect classify(each("BIN", "BIN -1", "BIN 7 2", "BIN seven")) fails Keyword.bin
}

test "a failing line gives its test, whatever else is on it" {
  expect classify("210 VDD_LEAK_HI 12.4 uA FAIL") == :failure(1)
  expect classify(each("FAIL VDD_LEAK", "VDD_LEAK: fail", "7,\"VDD_LEAK\",Fail")) == :failure(0)
  expect classify("VDD_LEAK limit=VDD_LEAK FAIL") == :failure(0)
  expect classify(concat(["VDD_LEAK 3 ", [u8(0xb5)], "A FAIL"])) == :failure(0)  // µ in Latin-1
}

test "a passing line gives its test, if it names just one that's listed" {
  expect classify(each("VDD_LEAK PASS", "VDD_LEAK Pass", "VDD_LEAK pass")) == :pass(0)
  expect classify(each("pass VDD_LEAK", "VDD_LEAK limit=VDD_LEAK PASS")) == :pass(0)
  expect classify("210 VDD_LEAK_HI 3.0 uA PASS") == :pass(1)
  expect classify(each("NEW PASS", "VDD_LEAK_LO PASS", "VDD_LEAK VDD_LEAK_HI PASS")) == :other
}

test "a keyword or a result inside a test's name is part of the name" {
  expect classify("DIE X FAIL") == :failure(2)
  expect classify("FAIL SAFE PASS") == :pass(3)
  expect classify("FAIL SAFE FAIL") == :failure(3)
}

test "a test's name wins over a LOT or WAFER line, but not over a DIE or BIN line" {
  names: List<Text> = ["LOT ID", "WAFER:ID", "DIE 1", "BIN 2"]
  program = Program { tests: names.map(name => Test { name, fail_bin: 5 }), pass_bin: 1 }
  vocabulary = Vocabulary.new(program) else panic("the names are valid")
  expect vocabulary.classify(each("LOT ID", "LOT=ID", " WAFER:ID;", "WAFER  ID"))
    == :unclear(:neither_result, false)
  expect vocabulary.classify("LOT ID7") == :lot("ID7")
  expect vocabulary.classify("DIE 1 2") == :die(1, 2)
  expect vocabulary.classify("BIN 2") == :bin(2)
  expect vocabulary.classify("BIN 2 FAIL") == :failure(3)
}

test "a result that can't be placed is unclear" {
  expect classify("VDD_LEAK_LO FAIL") == :unclear(:unknown_test, true)
  expect classify("VDD_LEAK VDD_LEAK_HI FAIL") == :unclear(:many_tests, true)
  expect classify("VDD_LEAK PASS FAIL") == :unclear(:both_results, true)
  expect classify(each("VDD_LEAK 3uA", "VDD_LEAK *F*", "FAIL SAFE"))
    == :unclear(:neither_result, false)
}

test "a failure that's written some other way is unclear" {
  line = each("NEW_T FAILED", "[VDD_LEAK] [FAIL]", "NEW_T *fAiL*", "NEW_T HARD_FAIL", "Failure")
  expect classify(line) == :unclear(:unread_fail, false)
}

test "PASS doesn't hide the word FAIL or FAILED" {
  line = each("VDD_LEAK FAILED pass=2", "pass 2 [NEW_T] [Fail]", "FAIL SAFE PASS (failed)")
  expect classify(line) == :unclear(:unread_fail, false)
}

test "a passing line may have those letters in a longer word" {
  expect classify(each("FAILSAFE PASS", "NO_FAIL PASS")) == :other
  expect classify("VDD_LEAK fail_count=0 PASS") == :pass(0)
}

table Word    | text: Str {
  listed      | "VDD_LEAK"
  unlisted    | "NEW_T"
  passed      | "PASS"
  failed      | "FAIL"
  odd_failure | "FAILED"
  longer_word | "fail_count"
  heading     | "Pass/Fail"
}

test "the field Pass/Fail, in any case, says no more than any other word" (
  words: List<Word>,
  capitals: [Bool; 9],
  style: u8,
) {
  heading = List.filled_by(9, at => if capitals[at] { "PASS/FAIL"[at] } else { "pass/fail"[at] })
  mark = [" ", "\t", ",", ": ", "=", "|", "\";\""][style % 7]
  line = words.map(word => word.text).join(mark).bytes.replace("Pass/Fail", heading)
  expect classify(line) == classify(line.replace(heading, "Result"))
}

test "Pass/Fail mentions a failure if it's only part of a field" {
  field =
    each("[Pass/Fail]", "Pass/Failed", "Bypass/Fail", "Pass/Fail/Fail", "Pass/ Fail.", "s/Fail")
  expect classify("{each("", "Pass/Fail ", "VDD_LEAK PASS ")}{field}")
    == :unclear(:unread_fail, false)
}

test "a listed name may have Pass/Fail in it" {
  program = Program { tests: [Test { name: "IO Pass/Fail", fail_bin: 5 }], pass_bin: 1 }
  vocabulary = Vocabulary.new(program) else panic("the names are valid")
  expect vocabulary.classify("IO Pass/Fail FAIL") == :failure(0)
}

test "the longest name wins at the start of a line, even if it begins with a separator" {
  expect classify("{each("", ":", " :", "7 :")}VDD_LEAK LO FAIL") == :failure(4)
  expect classify(each("BIN ID FAIL", ":BIN ID FAIL", "  :BIN ID FAIL")) == :failure(5)
}

test "a listed name that ends with DIE doesn't hide a DIE line" {
  program = Program { tests: [Test { name: "ECID_DIE", fail_bin: 5 }], pass_bin: 1 }
  vocabulary = Vocabulary.new(program) else panic("the names are valid")
  expect not vocabulary.hides_die_line("PASS ECID_DIE X=3 Y=4")
  expect vocabulary.hides_die_line("PASS ECIDDIE X=3 Y=4")
}
