// Names may be any text, but each flow, stage and refusal is shown on one line.

// Shows each line feed as \n, and each carriage return as \r.
pub fn on_one_line(text: Str) -> Text {
  claim is_one_line(result)

  text.replace("\n", `\n`).replace("\r", `\r`)
}

pub spec fn is_one_line(text: Str) -> Bool { not text.bytes.has('\n') and not text.bytes.has('\r') }
