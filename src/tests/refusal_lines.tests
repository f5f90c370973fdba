// A refusal gives the line on which the mistake was written.
import json { Node }
import robot_line { parse }
import ../fixtures/door_json {
  ProductJson, ProjectJson, TestJson, refusal, refusal_of_text, welded,
}
import ../fixtures/json_text { object }
import ../model/generator { DrawnProject }
import ../model/writer { json_of }

test "a bad cycle is refused at its own line, even if the commas start the lines" {
  expect refusal(welded("[60\n, 0\n, 60]"))
    == `"tests[0].measured.door.weld[1], line 2": must be more than 0`
}

test "a long path isn't cut short in the middle of its line number" {
  name = each("", "é", "\n\"") + "d".repeat(each(950..1000))
  project = ProjectJson {
    products: [ProductJson { name }],
    tests: [TestJson { measured: object([(name, `{"load": 50, "weld": 0}`)]) }],
  }

  message = refusal_of_text("\n".repeat(122) + project.text()) else panic("it was settled")
  (_, line) = message.cut_text(", line ")
  if line is some(rest) { expect rest == `123": must be more than 0` }
}

// The rest lays out a generated project with line breaks anywhere, and makes one mistake at each of
// its values in turn.

table Gap    | text: Str {
  nothing    | ""
  space      | " "
  line       | "\n"
  windows    | "\r\n\t"
  blank_line | " \n\n "
}

table BadValue | text: Str {
  zero         | "0"
  negative     | "-1"
  too_precise  | "0.00001"
  null         | "null"
  word         | `"x"`
  empty_object | "\{\n}"
  list         | "[ true\n]"
}

// All but the first are made only in an object.
type Mistake = replaced(BadValue) | left_out | repeated | misspelled
type Gaps = List<Gap> where it.size > 0

data Layout {
  gaps: Gaps,  // These go between the tokens, in turn.
  mistake: Mistake,
  values_before: Int,  // that are still to be written before the mistake
  text: Text,
  tokens: Int = 0,
  mistake_line: Int? = none,
}

// Returns where the token starts.
fn Layout.token(edit self, token: Str) -> Size {
  @text.add(@gaps[@tokens % @gaps.size].text)
  @tokens += 1
  start = @text.size
  @text.add(token)
  start
}

fn Layout.blame(edit self, start: Size) { @mistake_line = @text[..start].count("\n") + 1 }

fn Layout.name(edit self, name: Str) -> Size {
  start = @token(json.quote(name))
  _ = @token(":")
  start
}

fn Layout.value(edit self, node: Node) {
  @values_before -= 1
  if @values_before == -1 and @mistake is :replaced(bad) { return @blame(@token(bad.text)) }

  match node.value() {
    :object(_) => @object(node)
    :list(_) => {
      _ = @token("[")
      for index, item in node.items() {
        if index > 0 { _ = @token(",") }
        @value(item)
      }

      _ = @token("]")
    }
    else => _ = @token(node.json())
  }
}

fn Layout.object(edit self, node: Node) {
  start = @token("\{")
  var is_first = true
  for member in node.entries() {
    mistake: Mistake? = if @values_before == 0 { @mistake } else { none }
    if mistake == :left_out {
      @values_before -= 1
      @blame(start)
      continue
    }

    if not is_first { _ = @token(",") }
    is_first = false
    if mistake == :misspelled { @blame(@name("{member.name}x")) } else { _ = @name(member.name) }
    @value(member.value)
    if mistake == :repeated {
      _ = @token(",")
      @blame(@name(member.name))
      @value(member.value)
    }
  }

  _ = @token("}")
}

fn line_in(refusal: Str) -> Int? {
  (_, rest) = refusal.cut_text("line ")
  digits = try rest
  digits[..digits.skip(0, ascii_set("0123456789"))].to_int()
}

test "a refusal gives the line of the bad value or name, or of the object that lacks one" (
  drawn: DrawnProject,
  gaps: Gaps,
  mistake: Mistake,
  has_byte_order_mark: Bool,
) {
  project = json.parse(json_of(drawn))
  var values_before = 0
  loop {
    start = if has_byte_order_mark { "\u{feff}\n" } else { "\n" }
    var layout = Layout { gaps, mistake, values_before, text: start }
    layout.value(project.root())
    if layout.values_before >= 0 { return }

    values_before += 1
    _ = parse(layout.text) catch e {
      refusal = "{e}"
      is_under_a_name = ["products.", "changes.", "measured."].any(step => refusal.contains(step))
      if is_under_a_name or refusal.contains("line ") {
        expect (refusal, line_in(refusal)) == (refusal, layout.mistake_line)
      }
    }
  }
}
