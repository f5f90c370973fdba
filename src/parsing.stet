// Reads a project from JSON.
import json
import ./json_path
import ./project { Project }
import ./written_money

// An unknown field is refused, so that a misspelled term can't fall back to its default.
pub fn parse(source: [u8]) -> Project {
  // This comes first, since a price that's misread could be refused as less than the holdback.
  written_money.check_places(source)
  json.decode_strict<Project>(source) catch e { fail json_path.with_real_names(e, source) }
}
