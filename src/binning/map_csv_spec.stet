// What the map's cells have to say, given a die's row. The claims in map_csv.stet use these.
part of map_csv

spec fn are_cells_for(
  cells: Cells,
  die: Die,
  row: Row,
  program: Program,
  log_names: [Text],
  hold_bin: Bin?,
) -> Bool {
  [lot, wafer, x, y, records, logged_bin, bin, action, reason, places] = cells else return false
  lot == die.lot
    and wafer == die.wafer
    and x.bytes == signed_decimal(die.x)
    and y.bytes == signed_decimal(die.y)
    and records.bytes == signed_decimal(row.records)
    and (if row.logged_bin is some(n) {
      logged_bin.bytes == signed_decimal(n)
    } else {
      logged_bin == ""
    })
    and match row.ruling {
      :keep(derived, _) => action == "keep" and bin.bytes == signed_decimal(derived.bin)
      :rebin(derived, _) => action == "rebin" and bin.bytes == signed_decimal(derived.bin)
      :hold(_) => action == "hold" and shows_held_bin(bin, row, program, hold_bin)
    }
    and shows_reason(reason, row, program)
    and match row.ruling {
      :hold(:duplicate(locations)) =>
        places.bytes == locations.map(each => place(each, log_names)).join(", ")
      :keep(_, location)
        | :rebin(_, location)
        | :hold(:unchecked(_, location) | :missing_result(_, location) | :not_passed(location)) =>
          places.bytes == place(location, log_names)
    }
}

spec fn shows_held_bin(cell: Str, row: Row, program: Program, hold_bin: Bin?) -> Bool {
  n = hold_bin else return cell == ""
  logged = row.logged_bin else return cell.bytes == signed_decimal(n)
  cell.bytes == signed_decimal(if logged == program.pass_bin { n } else { logged })
}

spec fn shows_reason(cell: Str, row: Row, program: Program) -> Bool {
  match row.ruling {
    :keep(derived, _) | :rebin(derived, _) => {
      index = derived.deciding_test else return cell == ""
      program.tests.get(index) is some(test) and cell == test.name
    }
    :hold(:duplicate(_)) => cell == "duplicate"
    :hold(:unchecked(flaw, _)) => cell == flaw.message
    :hold(:missing_result(index, _)) => program.tests.get(index) is some(test)
      and cell.bytes == "no result for ".bytes + test.name.bytes
    :hold(:not_passed(_)) => cell == "the tester didn't pass it"
  }
}

spec fn has_bin_number(cells: Cells) -> Bool {
  cells is [_, _, _, _, _, _, bin, _, _, _] and any n: Bin { bin.bytes == signed_decimal(n) }
}

spec fn differ_only_in_held_bin(plain: Cells, filled: Cells) -> Bool {
  [lot, wafer, x, y, records, logged_bin, bin, action, reason, places] = plain else return false
  [_, _, _, _, _, _, filled_bin, _, _, _] = filled else return false
  filled == [lot, wafer, x, y, records, logged_bin, filled_bin, action, reason, places]
    and (filled_bin == bin or action == "hold")
}

pub spec fn is_held_in(cells: [Text], held_in: Bin) -> Bool {
  cells is [_, _, _, _, _, _, bin, action, _, _]
    and action == "hold"
    and bin.bytes == signed_decimal(held_in)
}
