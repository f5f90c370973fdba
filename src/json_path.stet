// Puts a project's own names into a JSON error. json leaves them out, in case they're secret.
import json

// The names of the members that a byte of JSON is inside, outermost first. An error's own `path`
// won't do, since it cuts long names short and leaves their escapes undecoded.
fn names_around(source: [u8], offset: Size) -> List<Text>? {
  var names = List<Text>(), string = List<u8>(), is_in_string = false, is_escaped = false
  for byte in source.first_items(offset) {
    if is_in_string {
      string.push(byte)
      is_in_string = is_escaped or byte != '"'
      is_escaped = not is_escaped and byte == '\\'
      continue
    }

    match byte {
      '"' => {
        string = [byte]
        is_in_string = true
      }
      '{' => names.push("")
      ':' => (try names.last()) = try json.unquote(try string.utf8())
      '}' => _ = names.pop()
      else => {}
    }
  }

  names
}

// json shows a path such as `tests[0].measured.*.*, line 27`, with one step for each member.
fn real_path(error: json.Error, source: [u8]) -> Text? {
  shown = error.logged_path()
  if shown == "*" { return error.path }  // It hides the whole path of a string that's malformed.

  names = try names_around(source, try error.offset)
  var steps = shown.split('.').map(step => Text(step))
  for depth, edit step in steps {
    if step.strip_prefix("*") is some(rest) { step = "{try names.get(depth)}{rest}" }
  }

  steps.join(".")
}

internal fn with_real_names(take error: json.Error, source: [u8]) -> json.Error {
  if not error.logged_path().has('*') { return error }

  path = real_path(error, source) else return error
  error.with_logged_path("{path}")
}
