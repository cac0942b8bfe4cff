// How a place has to be shown. The claims of the report and the map use this.
part of cells

pub spec fn place(location: Location, log_names: [Text]) -> [u8] {
  name = log_names.get(location.log) else return []
  name.bytes + ":".bytes + signed_decimal(location.line)
}
