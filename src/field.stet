// Reads the value of a field, in a mail's header or in a delivery report.

// Returns a field's value in lower case, without its comments and its parameters.
pub fn keyword(value: [u8]) -> Text {
  var kept = List<u8>(), depth = 0
  for byte in value {
    match byte {
      '(' => depth += 1
      ')' if depth > 0 => depth -= 1
      ';' if depth == 0 => break
      else => if depth == 0 { kept.push(byte) }
    }
  }

  kept.trim().lower_ascii().utf8_lossy()
}

expect keyword(" (a; (b)) Failed (c); d=e\r") == "failed"
expect keyword("failed-over") == "failed-over"
