// Names may be any text, but each flow, stage and refusal is shown on one line.

pub spec fn is_one_line(text: Str) -> Bool { not text.bytes.has('\n') and not text.bytes.has('\r') }
