// The settings in followup.json.
import json { Json }
import settings
import smtp
import extra/mime
import ./address
import ./schedule

pub data Config {
  from: From,
  daily_limit: DailyLimit,
  send: CommandLine,
  send_timeout_seconds: Seconds = 120,
  replies: Places,
  sent: Path,
  steps: Sequence,
  away_days: Days = 7,
}

pub Config is Json

type From = Text where parse_sender(it) is not none, "has to be like Ada <ada@example.com>"
type DailyLimit = Int where it >= 0
type CommandLine = List<Text> where not it.is_empty(), "needs a program to run"
type Places = List<Path> where not it.is_empty(), "needs a folder to look in"
type Seconds = Int where it >= 1
type Days = Int where it >= 0

pub data StepSetting { template: Text, wait_days: Days = 0 }

type Sequence = List<StepSetting>
  where not it.is_empty(), "needs at least one step",
    has_sound_waits(it),
    "needs a wait_days of 1 or more on each step but the first, which has none",
    Set.of(it.map(step => step.template)).size == it.size, "can't use a template twice"

fn has_sound_waits(steps: [StepSetting]) -> Bool {
  every i in 0..steps.size { (steps[i].wait_days == 0) == (i == 0) }
}

fn parse_sender(text: Str) -> smtp.Mailbox? {
  [mailbox] = mime.parse_mailboxes_lossy(text) else return none
  smtp.Mailbox { name: mailbox.name, address: try smtp.Address.parse(mailbox.address) }
}

pub fn load() -> Config {
  settings.load(() => settings.read_json<Config>("followup.json"))
}

pub fn Config.sender(self) -> smtp.Mailbox {
  parse_sender(@from) else panic("its type has checked it")
}

// The person whom the messages are from.
pub fn Config.user(self) -> Text { address.person(@sender().address.as_str()) }

pub fn Config.sequence(self) -> List<schedule.Step> {
  claim result.size == @steps.size
  claim every i in 0..@steps.size {
    result[i].template == @steps[i].template and is_days(result[i].wait, @steps[i].wait_days)
  }

  @steps.map(step => schedule.Step { template: step.template, wait: 24h * step.wait_days })
}

pub fn Config.time_away(self) -> Duration {
  claim is_days(result, @away_days)

  24h * @away_days
}

// A day is 86,400 seconds. A wait beyond the longest Duration, some 36,000 years, is cut to that.
pub spec fn is_days(wait: Duration, days: Int) -> Bool {
  wait.micros() == min(days * 86_400 * 1_000_000, 1 << 60)
}

pub fn Config.send_timeout(self) -> Duration { Duration.from_seconds(@send_timeout_seconds) }
