// When two addresses belong to the same person.
import smtp

// Returns the key that the ledger knows a person by. Case and a +tag are ignored, because mistaking
// one person for two could send a message twice or miss a reply, and the reverse only sends less.
pub fn person(address: Str) -> Text {
  lower = with_ascii_domain(address).lower_ascii()
  (local, some(domain)) = lower.cut_last('@') else return lower
  (mailbox, _) = local.cut('+')

  // A leading + is part of the name, as in a phone number.
  if mailbox.is_empty() { lower } else { "{mailbox}@{domain}" }
}

fn with_ascii_domain(address: Str) -> Text {
  if address.is_ascii() { return address }
  parsed = smtp.Address.parse_international(address) else return address
  parsed.with_ascii_domain().as_str()
}

expect person("Ann+Acme@Example.COM") == "ann@example.com"
expect person("ann.lee@example.com") == "ann.lee@example.com"
expect person("+1555@sms.example") == "+1555@sms.example"
expect person("MAILER-DAEMON") == "mailer-daemon"
