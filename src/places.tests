// Writes one figure of a generated project with more zeros after its point. It's the reader that
// says which figures are money, so an amount that's added to a project later is tried too.
import robot_line { parse }
import ./fixtures/door_json { refusal_of_text }
import ./world { World }

type Zeros = Int where 1 <= it <= 25
type Spelling = plain | quoted | with_exponent

// Where each number that has a point starts and ends.
fn decimals_in(text: Str) -> List<(Int, Int)> {
  digits = ascii_set("0123456789")
  var found = List<(Int, Int)>()
  for point, byte in text.bytes {
    if byte != '.' { continue }
    before = text.bytes[..point].find_last_where(other => not other.is_digit()) else never
    found.push((before + 1, text.skip(point + 1, digits)))
  }

  found
}

test "extra zeros get money refused just as other digits do, and change no other figure" (
  world: World,
  zeros: Zeros,
  spelling: Spelling,
) {
  text = world.json()
  for (start, end) in decimals_in(text) {
    (before, figure, after) = (text[..start], text[start..end], text[end..])
    padded = figure + "0".repeat(zeros)
    written = match spelling {
      :plain => padded
      :quoted => "\"{padded}\""
      :with_exponent => "{padded}e0"
    }

    edited = "{before}{written}{after}"
    too_precise =
      refusal_of_text("{before}{figure}1{after}") else panic("a world writes every place")
    if too_precise.ends_with("at most 2 digits after the point") and spelling != :with_exponent {
      expect refusal_of_text(edited) == too_precise
    } else if spelling == :quoted
        and refusal_of_text("{before}\"{figure}\"{after}") is some(reason) {
      expect refusal_of_text(edited) == reason  // A measured time can't be in quotes at all.
    } else {
      expect parse(edited) == parse(text)
    }
  }
}
