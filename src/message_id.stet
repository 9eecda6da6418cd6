// The Message-IDs of a campaign's messages. Each says which campaign and step it's for.
import ./ledger { StepNumber }

// Every try has its own `unique_id`, so a copy of one is never taken as evidence of another.
pub fn make(campaign: Str, step: StepNumber, unique_id: Str, domain: Str) -> Text {
  "followup.{campaign}.{step}.{unique_id}@{domain}"
}

// Returns none if the id isn't this campaign's.
pub fn step_of(id: Str, campaign: Str) -> StepNumber? {
  (digits, _) = (try id.strip_prefix("followup.{campaign}.")).cut('.')
  StepNumber.of(try digits.to_int())
}

test "an id gives its step to its own campaign alone" (step: StepNumber) {
  id = make("c0", step, "ab12", "founder.example")
  expect step_of(id, "c0") == step and step_of(id, "c") is none
}
