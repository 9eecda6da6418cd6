// The Message-IDs of a campaign's messages. Each says which campaign, step and template it's for.
import codec
import sha256
import ./ledger { StepNumber }

pub fn new_campaign() -> Text { codec.hex(Random.bytes(8)) }

// Every try has its own `unique_id`, so a copy of one is never taken as evidence of another.
pub fn make(campaign: Str, step: StepNumber, template: Str, unique_id: Str, domain: Str) -> Text {
  "{prefix(campaign, step, template)}{unique_id}@{domain}"
}

pub fn is_for(id: Str, campaign: Str, step: StepNumber, template: Str) -> Bool {
  id.starts_with(prefix(campaign, step, template))
}

// The recipient can read an id, so it has a digest of the template's name and not the name.
fn prefix(campaign: Str, step: StepNumber, template: Str) -> Text {
  digest = sha256.sha256("{campaign}.{template}")
  "followup.{campaign}.{step}.{codec.hex(digest[..4])}."
}

// Returns none if the id isn't this campaign's.
pub fn step_of(id: Str, campaign: Str) -> StepNumber? {
  (digits, _) = (try id.strip_prefix("followup.{campaign}.")).cut('.')
  StepNumber.of(try digits.to_int())
}

const hex_digits = ascii_set("0123456789abcdef")

// Returns none if the id isn't one of this program's.
pub fn campaign_of(id: Str) -> Str? {
  (campaign, _) = (try id.strip_prefix("followup.")).cut('.')
  is_well_formed = campaign.size == 16 and campaign.bytes.all(digit => hex_digits.has(digit))
  if is_well_formed and step_of(id, campaign) is not none { campaign } else { none }
}

test "an id gives its campaign" (step: StepNumber, template: Text) {
  campaign = new_campaign()
  expect campaign_of(make(campaign, step, template, "ab12", "founder.example")) == campaign
}

test "an id gives its step to its own campaign alone" (step: StepNumber) {
  id = make("c0", step, "hello", "ab12", "founder.example")
  expect is_for(id, "c0", step, "hello") and not is_for(id, "c0", step, "nudge")
  expect step_of(id, "c0") == step and step_of(id, "c") is none
}
