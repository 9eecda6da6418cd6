// What the user has written: her settings, her templates and her contacts.
import io
import system
import zone
import ./config { Config }
import ./contacts { Contact }
import ./ledger { Ledger }
import ./schedule
import ./template { Template }

pub data Campaign {
  config: Config,
  templates: List<Template>,  // one for each step
  contacts: List<Contact>,
  time_zone: zone.Zone,
}

// Tries every template on every contact, so that a mistake shows before anything is sent.
pub fn load() -> Campaign {
  claim if succeeds {
    last config.load returned settings and identical(result.config, settings)
  }

  settings = config.load()
  templates = settings.steps.map(
    step => template.parse(step.template, io.read_text("templates/{step.template}"))
  )
  people = contacts.parse(io.read_text("contacts.csv"))
  for contact in people {
    for each_template in templates { _ = each_template.fill(contact) }
  }

  Campaign {
    config: settings,
    templates,
    contacts: people,
    time_zone: zone.local(system.time_zone()),
  }
}

pub fn Campaign.standings(self, book: Ledger) -> List<schedule.Standing> {
  schedule.standings(book, @contacts.map(contact => contact.person), @config.sequence())
}

// The limit and the wait are the ones in her settings, and the day is the local one that has `now`.
pub spec fn are_her_terms(work: Campaign, step: Int, terms: ledger.Terms) -> Bool {
  terms.daily_limit == work.config.daily_limit
    and work.config.steps.get(step - 1) is some(setting)
    and config.is_days(terms.wait, setting.wait_days)
    and terms.day_start == work.time_zone.start_of_day(work.time_zone.to_local(terms.now).date)
}

pub fn Campaign.terms(self, step: ledger.StepNumber, now: Moment) -> ledger.Terms {
  claim result.now == now and are_her_terms(self, step, result)

  ledger.Terms {
    now,
    day_start: @day_start(now),
    daily_limit: @config.daily_limit,
    wait: @config.sequence()[step - 1].wait,
  }
}

pub fn Campaign.day_start(self, now: Moment) -> Moment {
  // The harm: a message from today that isn't counted, as when the clocks have changed.
  claim every sent: Moment {
    today = @time_zone.to_local(now).date
    if 0 < today.year < 9999 and @time_zone.to_local(sent).date == today { sent >= result }
  }

  @time_zone.start_of_day(@time_zone.to_local(now).date)
}

pub fn Campaign.local_time(self, time: Moment) -> Text { @time_zone.format("%Y-%m-%d %H:%M", time) }
