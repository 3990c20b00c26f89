// A correction that's refused because the flight has another delay has that one's id in its code,
// so that the form can link to it.
const prefix = "clash:"

pub fn for_delay(id: Str) -> Text {
  claim delay_id(result) == id

  "{prefix}{id}"
}

// Returns none for any other refusal's code.
pub fn delay_id(code: Str) -> Str? { code.strip_prefix(prefix) }
