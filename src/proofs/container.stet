// Rules about several changes to a container. Nothing calls these. Each is proved to return true,
// whatever it's given.
part of container

// A wrong reading of an open container never stands in the way of a right one, or leaves a trace.
pub fn right_reading_undoes_wrong(
  jar: Container,
  wrong: Weight,
  wrong_tare: Weight?,
  right: Weight,
  tare: Weight,
) -> Bool {
  claim result

  var weighed_once = copy jar, weighed_twice = copy jar
  weighed_once.weigh(right, tare) catch _ { return true }
  weighed_twice.weigh(wrong, wrong_tare) catch _ {}
  weighed_twice.weigh(right, tare) catch _ { return false }
  weighed_twice == weighed_once
}

// A mistyped correction can be taken back at once, unless that would raise the logged use past the
// contents. It then leaves no trace.
pub fn correction_can_be_undone(
  jar: Container,
  mistake: Mistake,
  by: Adjustment,
  history: History,
) -> Bool {
  // The history has to be this jar's.
  require history.discarded_g() <= jar.binned_g, history.unweighed_g <= jar.used_g

  claim result

  var corrected = copy jar
  discard_moved_g = corrected.correct(mistake, by, history) catch _ { return true }
  var since = History { ..history, discard: none }
  if jar.is_discarded {
    day = history.discard?.day else mistake.day
    since.discard = Discard { day, grams: history.discarded_g() + discard_moved_g }
  }

  _ = corrected.correct(mistake, -by, since) catch _ {
    return jar.logged_g > corrected.logged_g and jar.logged_g > jar.contents_g
  }

  corrected == jar
}

// Raising a use is accepted just when logging the extra grams would be, and comes to the same.
pub fn raising_a_use_is_like_logging_more(
  jar: Container,
  day: Day,
  grams: Portion,
  weighed_on: Day?,
) -> Bool {
  claim result

  var logged = copy jar, raised = copy jar
  history = History { latest: weighed_on.map(weighed => Weighing { entry_id: 1, day: weighed }) }
  _ = logged.use(grams, day, history) catch refusal {
    if refusal is not :not_enough { return true }
  }

  mistake = Mistake { entry_id: 2, day, is_use: true }
  _ = raised.correct(mistake, grams, history) catch _ {}
  raised == logged
}

// A spill that's logged after a later day's weighing comes to the same as one that was logged just
// before it, whatever was used in between. It's refused just when that reading would have been.
pub fn late_spill_is_like_one_in_time(
  jar: Container,
  grams: Portion,
  day: Day,
  weighing: Weighing,
  gross: Weight,
  used_since: Portion?,
) -> Bool {
  require day < weighing.day

  claim result

  var in_time = copy jar, late = copy jar
  in_time.spill(grams, day, History {}) catch _ { return true }
  late.weigh(gross, none) catch _ { return true }
  if used_since is some(used) {
    _ = late.use(used, weighing.day, History { latest: weighing }) catch _ { return true }
  }

  history = History { latest: weighing, unweighed_g: used_since else 0 }
  late.spill(grams, day, history) catch _ {
    in_time.weigh(gross, none) catch _ { return true }
    return false
  }

  in_time.weigh(gross, none) catch _ { return false }
  if used_since is some(used) {
    _ = in_time.use(used, weighing.day, History { latest: weighing }) catch _ { return false }
  }

  late == in_time
}

// Throwing a container away measures nothing, so it doesn't matter whether a correction came first.
pub fn correction_outlasts_discard(
  jar: Container,
  mistake: Mistake,
  by: Adjustment,
  latest: Weighing?,
  discarded_on: Day,
) -> Bool {
  claim result

  var corrected_first = copy jar, discarded_first = copy jar
  discarded_first.discard() catch _ { return true }
  after_discard = History { latest, discard: Discard { day: discarded_on, grams: jar.remaining_g } }
  _ = discarded_first.correct(mistake, by, after_discard) catch _ {}
  _ = corrected_first.correct(mistake, by, History { latest }) catch _ {}
  corrected_first.discard() catch _ { return false }
  discarded_first == corrected_first
}

// Nor does it matter whether a use came first, if the jar was open and the class is no later than
// the discard. It comes to the same, or gets the same refusal.
pub fn use_outlasts_discard(
  jar: Container,
  grams: Portion,
  day: Day,
  latest: Weighing?,
  discarded_on: Day,
) -> Bool {
  require jar.life.is_open(), day <= discarded_on

  claim result

  var used_first = copy jar, discarded_first = copy jar
  var in_time: Refusal? = none, late: Refusal? = none
  discarded_first.discard() catch _ { return true }
  after_discard = History { latest, discard: Discard { day: discarded_on, grams: jar.remaining_g } }
  _ = discarded_first.use(grams, day, after_discard) catch refusal { late = refusal }
  _ = used_first.use(grams, day, History { latest }) catch refusal { in_time = refusal }
  used_first.discard() catch _ { return false }
  discarded_first == used_first and late == in_time
}

// Correcting what was poured into a pot comes to the same as having typed it right, whether or not
// the pot was then weighed or thrown away. It's refused just when that reading would have been.
pub fn corrected_top_up_is_like_a_right_one(
  jar: Container,
  pot: Container,
  wrong: Portion,
  right: Portion,
  day: Day,
  gross: Weight?,
  is_thrown_away: Bool,
) -> Bool {
  claim result

  var right_jar = copy jar, right_pot = copy pot, mended_jar = copy jar, mended_pot = copy pot
  right_pot.top_up(edit right_jar, right, day) catch _ { return true }
  mended_pot.top_up(edit mended_jar, wrong, day) catch _ { return true }
  var history = History {}, is_reading_possible = true
  if gross is some(reading) {
    mended_pot.weigh(reading, none) catch _ { return true }
    right_pot.weigh(reading, none) catch _ { is_reading_possible = false }
    history.latest = Weighing { entry_id: 2, day }
  }

  if is_thrown_away {
    history.discard = Discard { day, grams: mended_pot.remaining_g }
    mended_pot.discard() catch _ { return false }
    right_pot.discard() catch _ { return false }
  }

  _ = mended_jar.correct_pouring(1, wrong - right, History {}) catch _ { return false }

  _ = mended_pot.correct_pouring(1, right - wrong, history) catch _ {
    return not is_reading_possible
  }

  is_reading_possible and mended_jar == right_jar and mended_pot == right_pot
}
