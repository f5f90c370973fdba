// A refusal gives the path of a bad figure, with the project's own names in it.
import json
import robot_line { parse }
import ../fixtures/door_json { ProductJson, ProjectJson, adding, refusal, welded }
import ../fixtures/json_text { braced }

test "a bad figure is refused with the names of its change, product and station" {
  expect refusal(welded("-1")) == `"tests[0].measured.door.weld": must be more than 0`
  expect refusal(welded("60.0001"))
    == `"tests[0].measured.door.weld": must have at most 3 digits after the point`
  expect refusal(welded(`66, "weld": 66`)) == `"tests[0].measured.door.weld": appears twice`
  expect refusal(ProjectJson { changes: [adding("weld", -1)] })
    == `"changes.CO-1.added.door.weld": must be at least 0`
  expect refusal(ProjectJson { products: [ProductJson { quantity: "0" }] })
    == `"contract.products.door.quantity": must be at least 1`
}

// The rest spoils one member of a project's JSON, and expects the refusal to name it, whatever the
// names.

// A sign means something in JSON or in a path, or ends a line.
const signs: List<Char> = "\"\\\{}[:,.* \n\r\u{85}\u{2028}ü🚪".char_list()

type Piece = letter(Char) | sign(u8) | long
type Name = List<Piece> where it.size <= 4

// In a path, C, P and S stand for the change, the product and the station.
table Place        | path: Str                                | when_negative: Str {
  product          | "contract.products.P"                    | "must be an object"
  quantity         | "contract.products.P.quantity"           | "must be at least 1"
  guaranteed       | "contract.products.P.guaranteed.S"       | "must be more than 0"
  change           | "changes.C"                              | "must be an object"
  status           | "changes.C.status"                       | "must be approved, pending or rejected"
  until            | "changes.C.until"                        | "must be a string"
  added_product    | "changes.C.added.P"                      | "must be an object"
  added            | "changes.C.added.P.S"                    | "must be at least 0"
  measured_product | "tests[1].measured.P"                    | "must be an object"
  measured         | "tests[1].measured.P.S"                  | "must be more than 0"
  cycle_seconds    | "tests[1].measured.P.S[1].seconds"       | "must be more than 0"
  cycle_stop       | "tests[1].measured.P.S[1].customer_stop" | "must be at least 0"
}

type Fault = negative | null | repeated

data Draft {
  change: Name,
  product: Name,
  station: Name,
  place: Place,
  fault: Fault,
  is_ascii: Bool,  // Some tools write every other character as an escape.
  has_byte_order_mark: Bool,
}

fn text_of(name: Name) -> Text {
  name
    .map(piece => match piece {
      :letter(letter) => "{letter}"
      :sign(index) => "{signs[Int(index) % signs.size]}"
      :long => "é".repeat(35)
    })
    .join("")
}

fn escape(letter: Char) -> Text {
  code = Int(letter)
  if code < 0x80 { return "{letter}" }
  if code < 0x10000 { return "\\u{code.hex(4)}" }
  "\\u{(0xd800 + (code - 0x10000) / 0x400).hex(4)}\\u{(0xdc00 + code % 0x400).hex(4)}"
}

fn Draft.quote(self, name: Str) -> Text {
  quoted = json.quote(name)
  if @is_ascii { quoted.char_list().map(escape).join("") } else { quoted }
}

fn Draft.member(self, place: Place, name: Str, value: Str) -> Text {
  key = @quote(name)
  if place != @place { return "{key}: {value}" }
  match @fault {
    :negative => "{key}:-1"
    :null => "{key} : null"
    :repeated => "{key}: {value}, {key}: {value}"
  }
}

// Good entries with like names come first, and mustn't be blamed.
fn Draft.times(self, product_place: Place, station_place: Place, value: Str) -> Text {
  (product, station) = (text_of(@product), text_of(@station))
  other = "{@quote("other {station}")}: 1"
  braced([
    "{@quote("other {product}")}: {braced([other])}",
    @member(product_place, product, braced([other, @member(station_place, station, value)])),
  ])
}

fn Draft.json(self) -> Text {
  product = braced([
    "\"guaranteed\": {braced([@member(:guaranteed, text_of(@station), "1")])}",
    @member(:quantity, "quantity", "1"),
  ])
  contract = braced([
    `"price": 1, "holdback": 1, "pricing": {"per_point": 1}`,
    "\"products\": {braced([@member(:product, text_of(@product), product)])}",
  ])
  change = braced([
    @member(:status, "status", `"approved"`),
    `"effective": "2027-03-01"`,
    "\"added\": {@times(:added_product, :added, "1")}",
    @member(:until, "until", `"2027-03-01"`),
  ])
  cycle =
    braced([@member(:cycle_seconds, "seconds", "2"), @member(:cycle_stop, "customer_stop", "1")])
  measured = @times(:measured_product, :measured, "[\{\"seconds\": 1}, {cycle}]")
  test = braced([`"date": "2027-03-01"`, "\"measured\": {measured}"])
  mark = if @has_byte_order_mark { "\u{feff}" } else { "" }
  mark + braced([
    "\"contract\": {contract}",
    "\"changes\": {braced([@member(:change, text_of(@change), change)])}",
    `"tests": [{"date": "2027-03-01", "measured": {}}, ` + "{test}]",
  ])
}

test "a refusal names the member that's wrong, and says why on one line" (draft: Draft) {
  steps = draft.place.path.split('.').map(step => match step {
    "C" => text_of(draft.change)
    "P" => text_of(draft.product)
    "S" => text_of(draft.station)
    "S[1]" => text_of(draft.station) + "[1]"
    else => Text(step)
  })

  reason = match draft.fault {
    :negative => draft.place.when_negative
    :null => "is null"
    :repeated => "appears twice"
  }

  _ = parse(draft.json()) catch e {
    path: LogLine = "{steps.join(".")}"  // This quotes it, and escapes what could end a line.
    expect "{e}" == "{path}: {reason}"
    expect not "{e}".char_list().any(letter => letter is '\n' | '\r' | '\u{85}' | '\u{2028}')
    return
  }

  panic("the project wasn't refused")
}
