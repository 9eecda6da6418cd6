// Reads a mail server's report on a delivery (RFC 3464).
import extra/mime
import ./field

// `returned_ids` has the Message-ID of what it sends back.
pub data Report { has_failed: Bool, returned_ids: List<Text> }

pub fn is_report(headers: mime.Headers) -> Bool {
  headers.content_type() == "multipart/report"
    and headers.param_lossy("content-type", "report-type")?.lower_ascii() == "delivery-status"
}

// Returns none unless it says either that a delivery failed, or that none did. Only its own parts
// are read, since what it returns may have any others.
pub fn parse(message: [u8]) -> Report? {
  (root, _) = mime.parse(message, mime.Limits {})
  var actions = List<Text>(), returned_ids = List<Text>()
  for part in root.parts {
    match part.headers.content_type() {
      "message/delivery-status" => actions.append(actions_in(part.decoded_body_lossy()))
      "message/rfc822" | "text/rfc822-headers" => returned_ids.append(ids_of(part))
      else => {}
    }
  }

  Report { has_failed: try has_failed(actions), returned_ids }
}

fn has_failed(actions: [Text]) -> Bool? {
  claim (result == true) == any action in actions { action == "failed" }
  claim (result == false)
    == (actions.size > 0
      and every action in actions { action is "delayed" | "delivered" | "relayed" | "expanded" })

  if actions.has("failed") { return true }
  is_harmless = actions.all(action => action is "delayed" | "delivered" | "relayed" | "expanded")
  if is_harmless and not actions.is_empty() { false } else { none }
}

// There's a block of fields for each recipient, so this goes on past a blank line.
fn actions_in(status: [u8]) -> List<Text> {
  var actions = List<Text>()
  for line in status.replace("\n ", " ").replace("\n\t", " ").split('\n') {
    (name, some(value)) = line.cut(':') else continue
    if name.trim().equals_no_case_ascii("action") { actions.push(field.keyword(value)) }
  }

  actions
}

fn ids_of(returned: mime.Part) -> List<Text> {
  text = returned.decoded_body_lossy()

  // It may still have an mbox's separator, which would hide its header.
  (first, rest) = text.cut('\n')
  has_separator = first.starts_with("From ") or first.starts_with(">From ")
  headers = mime.Headers.parse(if has_separator { rest else [] } else { text })
  mime.parse_message_ids(headers.get("message-id") else [])
}
