// When two addresses belong to the same person.

// Returns the key that the ledger knows a person by. Case and a +tag are ignored, because mistaking
// one person for two could send a message twice or miss a reply, and the reverse only sends less.
pub fn person(address: Str) -> Text {
  lower = address.lower_ascii()
  (local, some(domain)) = lower.cut_last('@') else return lower
  (mailbox, _) = local.cut('+')

  // A leading + is part of the name, as in a phone number.
  if mailbox.is_empty() { lower } else { "{mailbox}@{domain}" }
}

expect person("Ann+Acme@Example.COM") == "ann@example.com"
expect person("ann.lee@example.com") == "ann.lee@example.com"
expect person("+1555@sms.example") == "+1555@sms.example"
expect person("MAILER-DAEMON") == "mailer-daemon"
