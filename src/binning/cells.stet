// What the report and the map have in common: a row of cells, and how a cell shows a place.
part cells_spec

import model { Location }

pub type Cells = List<Text>

// `log_names` has a name for each log that a location can refer to.
pub fn describe(location: Location, log_names: [Text]) -> Text {
  "{log_names[location.log]}:{location.line}"
}

pub fn describe_all(locations: [Location], log_names: [Text]) -> Text {
  locations.map(each => describe(each, log_names)).join(", ")
}
