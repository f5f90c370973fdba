// Money that's written with more than two places is refused. Other figures may end in zeros.
import robot_line { parse }
import ../fixtures/door_json {
  ProjectJson, accepted, complete, refusal, refusal_of_text, settled, welded,
}
import ../model/generator { DrawnProject }
import ../model/writer { json_of }

// The line is accepted at 66 s, which releases 109,091.00.
fn having_paid(paid: Str) -> ProjectJson {
  ProjectJson { tests: [accepted(complete("50", "66"))], paid }
}

const too_many_places = "must have at most 2 digits after the point"

test "money may have two places, or an exponent" {
  paid = each("109000", "109000.00", `"109000.00"`, "1.09000e5", "109.000E+3")
  expect settled(having_paid(paid)).payment?.due == 91
}

test "a payment with a thousands point is refused, in quotes or not" {
  paid = each("109.000", `"109.000"`, "109000.000", `"109\u002e00\u0030"`)
  expect refusal(having_paid(paid)) == `"paid": ` + too_many_places
}

test "so is each amount in the contract, by its name" {
  tested = welded("66")
  (project, path) = each(
    (ProjectJson { ..tested, per_point: "10.000" }, "contract.pricing.per_point"),
    (ProjectJson { ..tested, holdback: "200.000" }, "contract.holdback"),
    (ProjectJson { ..tested, price: "2000000.000" }, "contract.price"),
    (ProjectJson { ..tested, price: "2000.000" }, "contract.price"),  // Misread, it's too low.
  )
  expect refusal(project) == "\"{path}\": {too_many_places}"
}

test "a time is still judged by its value" {
  expect settled(welded("66.0000")) == settled(welded("66"))
}

// The rest writes one figure of a generated project with more zeros after its point. It's the
// reader that says which figures are money, so an amount that's added to a project later is tried
// too.

type Zeros = Int where 1 <= it <= 25
type Spelling = plain | quoted | with_exponent

// Where each number that has a point starts and ends.
fn decimals_in(text: Str) -> List<(Int, Int)> {
  digits = ascii_set("0123456789")
  var found = List<(Int, Int)>()
  for point, byte in text.bytes {
    if byte != '.' { continue }
    before = text.bytes[..point].find_last_where(other => not other.is_digit()) else never
    found.push((before + 1, text.skip(point + 1, digits)))
  }

  found
}

test "extra zeros get money refused just as other digits do, and change no other figure" (
  drawn: DrawnProject,
  zeros: Zeros,
  spelling: Spelling,
) {
  text = json_of(drawn)
  for (start, end) in decimals_in(text) {
    (before, figure, after) = (text[..start], text[start..end], text[end..])
    padded = figure + "0".repeat(zeros)
    written = match spelling {
      :plain => padded
      :quoted => "\"{padded}\""
      :with_exponent => "{padded}e0"
    }

    edited = "{before}{written}{after}"
    too_precise =
      refusal_of_text("{before}{figure}1{after}") else panic("the writer gives every place")
    if too_precise.ends_with("at most 2 digits after the point") and spelling != :with_exponent {
      expect refusal_of_text(edited) == too_precise
    } else if spelling == :quoted
        and refusal_of_text("{before}\"{figure}\"{after}") is some(reason) {
      expect refusal_of_text(edited) == reason  // A measured time can't be in quotes at all.
    } else {
      expect parse(edited) == parse(text)
    }
  }
}
