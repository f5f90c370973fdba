// Puts a project's own names into a JSON error, and the line of the mistake. json leaves the names
// out, in case they're secret, and gives the line where it stopped reading, which may be later.
import json

const blanks = ascii_set(" \t\r\n")
const max_path_bytes = 1000  // A log line cuts a longer path short.

// A member of an object, or an item of a list, which has no name. There may be blanks at its
// starts.
data Entry { name: Text? = none, start: Size, value_start: Size }

// The entries that a byte of JSON is inside, outermost first. Each lasts to its comma or closing
// bracket. An error's own `path` won't do, since it cuts long names short and leaves their escapes
// undecoded.
fn entries_around(source: [u8], offset: Size) -> List<Entry>? {
  claim if result is some(found) {
    every entry in found {
      entry.start <= source.size and entry.value_start <= source.size
    }
  }

  var entries = List<Entry>(), string = List<u8>(), is_in_string = false, is_escaped = false
  for at, byte in source.first_items(offset) {
    if is_in_string {
      string.push(byte)
      is_in_string = is_escaped or byte != '"'
      is_escaped = not is_escaped and byte == '\\'
      continue
    }

    match byte {
      '"' => {
        string = [byte]
        is_in_string = true
      }
      '{' | '[' => entries.push(Entry { start: at + 1, value_start: at + 1 })
      ',' => (try entries.last()) = Entry { start: at + 1, value_start: at + 1 }
      ':' => {
        edit member = try entries.last()
        member.name = try json.unquote(try string.utf8())
        member.value_start = at + 1
      }
      '}' | ']' => _ = entries.pop()
      else => {}
    }
  }

  entries
}

// The line of a repeated name, or else the line on which the value begins. If a field is missing,
// the entry is the object that lacks it.
fn line_of(entry: Entry, cause: json.Cause, source: [u8]) -> Int {
  start = if cause is :duplicate_name { entry.start } else { entry.value_start }
  source.first_items(source.skip(start, blanks)).count(byte => byte == '\n') + 1
}

// json shows a path such as `tests[0].measured.*.*, line 27`, with one step for each member.
fn real_path(error: json.Error, source: [u8]) -> Text? {
  shown = error.logged_path()
  if shown == "*" { return error.path }  // It hides the whole path of a string that's malformed.

  entries = try entries_around(source, try error.offset)
  names = entries.filter_map(entry => entry.name)
  (hidden_path, shown_line) = shown.cut(',')
  var steps = hidden_path.split('.').map(step => Text(step))
  for depth, edit step in steps {
    if step.strip_prefix("*") is some(rest) { step = "{try names.get(depth)}{rest}" }
  }

  path = steps.join(".")
  if shown_line is none { return path }

  // Part of a line's number would be a wrong one.
  with_line = "{path}, line {line_of(try entries.last(), error.cause, source)}"
  if with_line.size <= max_path_bytes { with_line } else { path }
}

internal fn with_real_names(take error: json.Error, source: [u8]) -> json.Error {
  if not error.logged_path().has('*') { return error }

  path = real_path(error, source) else return error
  error.with_logged_path("{path}")
}
