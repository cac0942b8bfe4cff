import model { Outcome, Test }

// MONITOR's fail bin is the pass bin.
const sample = Program {
  tests: [
    Test { name: "CONT", fail_bin: 9 },
    Test { name: "MONITOR", fail_bin: 1 },
    Test { name: "SCAN", fail_bin: 6 },
  ],
  pass_bin: 1,
}

const origin = Die { lot: "A", wafer: "1", x: 0, y: 0 }
const passed = Derived { bin: 1, deciding_test: none }

fn at(line: Size) -> Location { Location { log: 0, line } }

// The rows for records that are logged one to a line, from line 0.
fn rows_for(logged: [(Die, Outcome)], retests: Bool = false) -> List<Row> {
  var records = List<Record>()
  for line, (die, outcome) in logged { records.push(Record { die, location: at(line), outcome }) }
  rows(sample, records, retests).values()
}

fn ruling_on(outcome: Outcome) -> Ruling { rows_for([(origin, outcome)])[0].ruling }

test "a die keeps its bin only if that's the correct one" {
  expect ruling_on(:complete([], 1, 3)) == :keep(passed, at(0))
  expect ruling_on(:complete([2], 1, 3)) == :rebin(Derived { bin: 6, deciding_test: 2 }, at(0))
  expect ruling_on(:complete([2, 0], 6, 3)) == :rebin(Derived { bin: 9, deciding_test: 0 }, at(0))
}

test "a die is never moved into the pass bin, even by a failure" {
  expect ruling_on(each(:complete([], 6, 3), :complete([2, 1], 6, 3))) == :hold(:not_passed(at(0)))
}

test "the pass bin needs a result for every test, whatever bin was logged" {
  covered = each(0..3)
  expect ruling_on(:complete([], each(1, 6), covered)) == :hold(:missing_result(covered, at(0)))
}

test "a failure into the pass bin needs every result too" {
  expect ruling_on(:complete([1], 1, 2)) == :hold(:missing_result(2, at(0)))
  expect ruling_on(:complete([1], 1, 3)) == :keep(Derived { bin: 1, deciding_test: 1 }, at(0))
}

test "any other bin needs no other results" {
  expect ruling_on(:complete([2], 6, 0)) == :keep(Derived { bin: 6, deciding_test: 2 }, at(0))
}

test "a die with a flawed record is held, and its logged bin is shown" {
  expect rows_for([(origin, :flawed(:unknown_test, at(7), 4))])
    == [Row { records: 1, logged_bin: 4, ruling: :hold(:unchecked(:unknown_test, at(7))) }]
}

test "a die with several records is held, in the place where it was first logged" {
  expect rows_for([
    (origin, :complete([], 1, 3)),
    (Die { ..origin, x: -1 }, :complete([], 1, 3)),
    (origin, :complete([], 1, 3)),
  ])
    == [
      Row { records: 2, logged_bin: none, ruling: :hold(:duplicate([at(0), at(2)])) },
      Row { records: 1, logged_bin: 1, ruling: :keep(passed, at(1)) },
    ]
}

test "with retests, the last record stands alone, whatever came before" {
  outcomes: List<Outcome> = [
    :complete([], 1, 3),
    :complete([], 1, 1),
    :complete([0], 9, 1),
    :complete([2], 1, 0),
    :flawed(:unknown_test, at(7), 4),
    :flawed(:no_bin, at(7), none),
  ]
  earlier = outcomes[each(0..6)]
  last = outcomes[each(0..6)]
  alone = rows_for([(Die { ..origin, x: 1 }, earlier), (origin, last)])[1]
  expect rows_for([(origin, earlier), (origin, last)], retests: true)
    == [Row { ..alone, records: 2 }]
}

test "a die without both ids is a duplicate, even with retests" {
  die = each(
    Die { ..origin, lot: "" },
    Die { ..origin, wafer: "" },
    Die { ..origin, lot: "", wafer: "" },
  )
  expect rows_for([(die, :complete([0], 9, 1)), (die, :complete([], 1, 3))], retests: true)
    == [Row { records: 2, logged_bin: none, ruling: :hold(:duplicate([at(0), at(1)])) }]
}

fn bin_for(outcome: Outcome, hold_bin: Bin?) -> Bin? {
  final_bin(rows_for([(origin, outcome)])[0], sample, hold_bin)
}

test "a die that isn't held gets its correct bin, whatever the hold bin" {
  hold_bin: Bin? = each(none, 1, 99)
  expect bin_for(:complete([], 1, 3), hold_bin) == 1
  expect bin_for(:complete([0], 6, 3), hold_bin) == 9
  expect bin_for(:complete([2], 6, 0), hold_bin) == 6
}

test "a held die stays in its logged bin, but only if there's a hold bin" {
  logged = each(0, 4)
  outcome: Outcome =
    each(:flawed(:unknown_test, at(7), logged), :complete([], logged, 2), :complete([], logged, 3))
  expect bin_for(outcome, 99) == logged
  expect bin_for(outcome, none) is none
}

test "a held die with no logged bin gets the hold bin" {
  expect bin_for(:flawed(:no_bin, at(0), none), 0) == 0
  twice = rows_for([(origin, :complete([0], 9, 1)), (origin, :complete([0], 9, 1))])
  expect final_bin(twice[0], sample, 99) == 99
}

test "a held die that was logged in the pass bin gets the hold bin" {
  outcome: Outcome =
    each(:flawed(:unknown_test, at(7), 1), :complete([], 1, 2), :complete([1], 1, 2))
  expect bin_for(outcome, 99) == 99
}

fn is_held_in_pass_bin(outcome: Outcome, hold_bin: Bin?) -> Bool {
  record = Record { die: origin, location: at(0), outcome }
  holds_in_pass_bin(rows(sample, [record], false), sample, hold_bin)
}

test "a die is only held in the pass bin if that's the hold bin, and it has no other" {
  binless: Outcome = each(:flawed(:no_bin, at(0), none), :complete([], 1, 2))
  expect is_held_in_pass_bin(binless, 1)
  expect not is_held_in_pass_bin(binless, 99) and not is_held_in_pass_bin(binless, none)
  expect not is_held_in_pass_bin(:complete([], 6, 2), 1)
  expect not is_held_in_pass_bin(:complete([], 1, 3), 1)
}
