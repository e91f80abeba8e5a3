// What can't make a pen's forecast wrongly better or worse: another probe, more aeration or a
// richer inflow.
part of pen

// If a reading would give a warning by itself, the pen has one that's no later.
pub proof fn no_probe_hides_another(pen: Pen, reading: Reading, day: Day) {
  require pen.readings.has(reading)

  claim if Pen { ..pen, readings: [reading] }.night(day) returns some(alone) {
    if pen.night(day) returns found {
      found is some(together)
        and if projection.project(alone) returns own {
          if projection.project(together) returns whole { projection.warns_no_later(whole, own) }
        }
    }
  }

  if Pen { ..pen, readings: [reading] }.night(day) returns some(alone) {
    if pen.night(day) returns some(together) {
      projection.more_samples_never_hide_a_warning(alone, together)
    }
  }
}

// Whatever one probe sends, and whatever the clock says, another's reading still counts.
pub proof fn no_probe_drops_another(pen: Pen, kept: Reading, new: Reading, now: Moment, day: Day) {
  require pen.readings.has(kept), kept.is_in(day), new.probe != kept.probe

  claim if pen.after_arrival(new, now, day) returns after { after.readings.has(kept) }
}

// Whether `changed` has a forecast whenever `pen` has, with the same hours and none of them lower.
spec fn no_hour_is_lower(changed: Pen, pen: Pen, day: Day) -> Bool {
  if pen.night(day) returns some(night) {
    if changed.night(day) returns found {
      found is some(changed_night)
        and if projection.project(night) returns before {
          if projection.project(changed_night) returns after {
            projection.is_no_lower(after, before)
          }
        }
    }
  }
}

// Staff have two ways to turn an aerator on, and neither lowers any hour of the forecast.
pub proof fn switching_on_never_lowers_an_hour(pen: Pen, name: Str, now: Minute, day: Day) {
  claim no_hour_is_lower(pen.switched(name, true, now), pen, day)

  if pen.night(day) returns some(without) {
    projection.aeration_never_lowers_an_hour(without, pen.switched(name, true, now).aerators)
  }
}

// Nor does the save that follows, though it may move starts that are dated ahead.
pub proof fn moving_starts_never_lowers_an_hour(pen: Pen, now: Minute, day: Day) {
  claim no_hour_is_lower(pen.with_aerators_redated(now), pen, day)

  if pen.night(day) returns some(ahead) {
    projection.aeration_never_lowers_an_hour(ahead, pen.with_aerators_redated(now).aerators)
  }
}

// Recording the same biomass and temperature again, with a list that leaves no running aerator out.
pub proof fn listing_an_aerator_never_lowers_an_hour(
  pen: Pen,
  evening: Evening,
  running: [Name],
  day: Day,
) {
  require pen.evening?.biomass == evening.biomass, pen.evening?.temperature == evening.temperature
  require every aerator in pen.aerators {
    aerator.on_since is none or running.any(name => name == aerator.name)
  }

  claim if pen.with_evening(evening, running) returns listed { no_hour_is_lower(listed, pen, day) }

  if pen.night(day) returns some(without) {
    if pen.with_evening(evening, running) returns listed {
      projection.aeration_never_lowers_an_hour(without, listed.aerators)
    }
  }
}

// A new biomass or temperature may lower the forecast, but a longer list is never what lowers it.
pub proof fn a_longer_list_never_lowers_an_hour(
  pen: Pen,
  evening: Evening,
  fewer: [Name],
  more: [Name],
  day: Day,
) {
  require every name in fewer { more.has(name) }

  claim if pen.with_evening(evening, fewer) returns shorter {
    if pen.with_evening(evening, more) returns longer { no_hour_is_lower(longer, shorter, day) }
  }

  if pen.with_evening(evening, fewer).night(day) returns some(without) {
    if pen.with_evening(evening, more) returns listed {
      projection.aeration_never_lowers_an_hour(without, listed.aerators)
    }
  }
}

pub proof fn raising_the_inflows_oxygen_never_lowers_an_hour(pen: Pen, richer: Inflow, day: Day) {
  require pen.inflow is some(poorer) and projection.is_as_rich(richer, poorer)

  claim no_hour_is_lower(Pen { ..pen, inflow: richer }, pen, day)

  if pen.night(day) returns some(poor) {
    projection.richer_inflow_never_lowers_an_hour(poor, richer)
  }
}
