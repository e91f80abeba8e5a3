// Decides when the night crew is mailed about a pen. Probes post every few minutes, and a crew that
// got a mail for each reading would stop reading them.
import ./minutes { Minute }
import ./projection { Measured, Night }

// `crossing` is when the first hour below the line begins.
pub data Warning { dawn: Minute, crossing: Minute }

// The last warning mail about a pen. `crew` is the addresses that it went to, `lowest` is its
// lowest reading, which earlier releases didn't save, and `has_cleared` is whether the pen has been
// without a warning since. `has_same_aeration` is whether its running aerators are known not to
// have changed since.
pub data Told {
  warning: Warning,
  at: Minute,
  crew: List<Text> = [],
  lowest: Measured? = none,
  has_cleared: Bool = false,
  has_same_aeration: Bool = false,
}

pub type Plan = mail_now | wait_until(Minute) | nothing_new

const reminder_lead = 60
const least_gap = 15
const wobble_gap = 120
const urgent_fall: Measured = 1

pub fn plan(warning: Warning, night: Night, crew: List<Text>, told: Told?, now: Minute) -> Plan {
  // The crew is never left unaware of tonight's warning, or thinking they have longer than they do.
  claim result is :mail_now
    or (told is some(last)
      and last.crew == crew
      and last.warning.dawn == warning.dawn
      and last.warning.crossing <= warning.crossing)

  // Nor does an old mail stand in for one near the crossing, or for a warning that has come back.
  claim if result is :nothing_new {
    told is some(last) and not last.has_cleared and last.at >= warning.crossing - 60
  }

  // Once the crossing has passed, any probe's reading from over an hour after a mail brings
  // another.
  claim if warning.crossing <= now and told is some(last) {
    result is :mail_now or every sample in night.samples { not (last.at + 60 < sample.at <= now) }
  }

  claim if result is :wait_until(due) {
    now < due <= max(now + 15, warning.crossing - 60)
      and if told is some(last) and last.has_cleared {
        due <= last.at + if last.has_same_aeration { 120 } else { 15 }
      }
  }

  // Nor do they go on thinking that water below the line is 1 mg/L better than it is.
  claim result is :mail_now or knows_how_low(told, night)

  // Unless things have got worse, a crew's mails in a night are a quarter of an hour apart. With
  // the same aerators running they're two hours apart, until the crossing is an hour away.
  claim if result is :mail_now and told is some(last) and last.warning.dawn == warning.dawn {
    warning.crossing < last.warning.crossing
      or not knows_how_low(told, night)
      or last.crew != crew
      or (now >= last.at + 15
        and (not last.has_same_aeration or now >= last.at + 120 or now >= warning.crossing - 60))
      or now < last.at
  }

  last = told else return :mail_now
  is_news = last.warning.dawn != warning.dawn or warning.crossing < last.warning.crossing
  was_clock_set_back = now < last.at
  if is_news or has_plunged(night, last) or last.crew != crew or was_clock_set_back {
    return :mail_now
  }

  // A dead probe can hold the crossing in the past, so then newer readings stand in for it.
  newest = night.samples.map(each => each.at).filter(at => at <= now).max() else warning.crossing
  remind_at = max(warning.crossing, newest) - reminder_lead
  if not last.has_cleared and last.at >= remind_at { return :nothing_new }

  // A measured use wobbles, so a pen near its line may clear and come back all night.
  wanted = if not last.has_cleared {
    remind_at
  } else if last.has_same_aeration {
    min(last.at + wobble_gap, remind_at)
  } else {
    now
  }

  due = max(last.at + least_gap, wanted)
  if due <= now { :mail_now } else { :wait_until(due) }
}

fn has_plunged(night: Night, last: Told) -> Bool {
  lowest = night.lowest_reading()
  lowest < night.stress_line
    and (last.lowest.map(mailed => lowest <= mailed - urgent_fall) else true)
}

// Whether no reading that's below the line is 1 mg/L or more under the lowest in the last mail.
pub spec fn knows_how_low(told: Told?, night: Night) -> Bool {
  every sample in night.samples {
    if sample.oxygen < night.stress_line {
      told?.lowest is some(mailed) and mailed.units - sample.oxygen.units < 100
    }
  }
}

// The last mail about a pen's present silence, and the addresses that it went to.
pub data Notice { at: Minute, crew: List<Text> }

pub const notice_gap = 12 * 60

pub fn is_notice_due(notice: Notice?, crew: List<Text>, now: Minute) -> Bool {
  // Nothing holds it back but a mail to this crew in the last 12 hours, and that always does.
  claim result != (notice is some(last) and last.crew == crew and 0 <= now - last.at < 720)

  last = notice else return true
  was_clock_set_back = now < last.at
  last.crew != crew or was_clock_set_back or now >= last.at + notice_gap
}
