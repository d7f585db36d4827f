// One jar, tube or pot, and what may happen to its contents. Only this module changes a Container.
must only panic explicitly

part proofs/container

import sql { Row }
import ./amounts { Grams, Portion, Weight }
import ./days { Day }
import ./expiry { KeepsDays, Life, is_within_limits }

type Total = Grams where it >= 0
type Adjustment = Grams where -100_000 <= it <= 100_000

pub type Container {
  pub readonly life: Life,
  pub readonly contents_g: Weight,
  pub readonly logged_g: Total = 0,    // what trainees say that they used
  pub readonly used_g: Weight = 0,     // as much of that as has really gone
  pub readonly binned_g: Weight = 0,   // spilled or thrown away
  pub readonly missing_g: Weight = 0,  // gone, by the scale, without being logged
  pub readonly remaining_g: Weight,
  pub readonly tare_g: Weight? = none,
  pub readonly is_discarded: Bool = false,
}
  claim @contents_g == @used_g + @binned_g + @missing_g + @remaining_g
  claim @used_g == min(@logged_g, @used_g + @missing_g)
  claim if @is_discarded { @remaining_g == 0 }
  // No change moves the printed date or brings back what was thrown away.
  claim every method {
    @life.printed_expiry == old @life.printed_expiry
      and @life.keeps_days == old @life.keeps_days
      and (@is_discarded or not old @is_discarded)
  }
  claim every method except [top_up, correct_pouring] { @contents_g <= old @contents_g }
  claim every method except [redate] {
    old @life.opened_on is none or @life.opened_on == old @life.opened_on
  }

pub Container is Row

pub type Refusal =
  | sealed
  | already_open
  | not_yet_open
  | handled_earlier
  | expired
  | not_enough
  | discarded
  | tare_unknown
  | too_light
  | too_heavy
  | does_not_fit
  | other_jar

pub fn Container.sealed(size: Portion, printed_expiry: Day, keeps_days: KeepsDays) -> Container {
  claim result.contents_g == size and result.remaining_g == size
  claim result.life == Life { printed_expiry, keeps_days, opened_on: none }

  life = Life { printed_expiry, keeps_days, opened_on: none }
  Container { life, contents_g: size, remaining_g: size }
}

pub fn Container.wasted_g(self) -> Grams { @binned_g + @missing_g }

// The log has no limit, since a weighing can bring back what was logged, to be logged again.
fn log_plus(logged: Grams, grams: Adjustment) -> Grams {
  logged.checked_add(grams) else panic("no container's log comes to billions of tonnes")
}

pub fn Container.open(edit self, day: Day) {
  claim succeeds
    == (not old @is_discarded and old @life.opened_on is none and day <= old @life.printed_expiry)
  claim self
    == if fails { old self } else { Container { ..old self, life: (old @life).opened(day) } }

  if @is_discarded { fail Refusal.discarded }
  if @life.is_open() { fail Refusal.already_open }
  if not @life.is_good_on(day) { fail Refusal.expired }
  @life = @life.opened(day)
}

// Corrects the day on which a jar was opened, and returns the day that it had. `first_handled` is
// the earliest day on which it or one of its pots was used, spilled, poured from, weighed or thrown
// away.
pub fn Container.redate(edit self, day: Day, first_handled: Day?) -> Day {
  claim succeeds
    == (old @life.opened_on is some(opened)
      and (day <= opened or (day <= old @life.printed_expiry and day <= (first_handled else day))))
  claim self
    == if fails {
      old self
    } else {
      Container { ..old self, life: Life { ..old @life, opened_on: day } }
    }

  // No correction leaves the books saying that a jar was handled before it was opened.
  claim if first_handled is some(handled) and old @life.opened_on is some(was) and was <= handled {
    @life.opened_on is some(now) and now <= handled
  }

  opened = @life.opened_on else fail Refusal.sealed
  if day > opened {
    if day > @life.printed_expiry { fail Refusal.expired }
    if first_handled is some(handled) and handled < day { fail Refusal.handled_earlier }
  }

  @life.opened_on = day
  opened
}

// Logs what a trainee used in a class that met on `day`. That comes off the remainder, unless the
// latest weighing has already taken it off. The container may have been thrown away on that day or
// since, so this returns how far the discard moves.
pub fn Container.use(edit self, grams: Portion, day: Day, history: History) -> Grams {
  require history.discarded_g() <= @binned_g

  spec is_before_weighing = history.latest is some(weighing) and day < weighing.day
  spec thrown_away = if old @is_discarded { history.discard?.grams else 0 } else { Grams(0) }
  spec left = old @remaining_g + thrown_away
  claim succeeds
    == (old @life.opened_on is some(opened)
      and opened <= day
      and is_within_limits(old @life, day)
      and (not old @is_discarded or (history.discard is some(binned) and day <= binned.day))
      and grams <= if is_before_weighing { old @contents_g - old @logged_g } else { left })
  claim if fails { self == old self }
  claim if succeeds {
    @logged_g == old @logged_g + grams and @binned_g == old @binned_g + result
  }

  claim if succeeds and not is_before_weighing {
    @used_g == old @used_g + grams
      and @remaining_g + @binned_g == old @remaining_g + old @binned_g - grams
  }

  claim if succeeds and is_before_weighing { @used_g == old @used_g + min(grams, old @missing_g) }

  // What the scale has seen to be gone is never taken out a second time.
  claim if is_before_weighing { @remaining_g == old @remaining_g }
  claim if is_before_weighing or not @is_discarded { @binned_g == old @binned_g }
  claim @life == old @life and @contents_g == old @contents_g and @is_discarded == old @is_discarded

  was_still_kept = @life.is_open() and history.discard is some(binned) and day <= binned.day
  if @is_discarded and not was_still_kept { fail Refusal.discarded }
  opened = @life.opened_on else fail Refusal.sealed
  if day < opened { fail Refusal.not_yet_open }
  if not @life.is_good_on(day) { fail Refusal.expired }
  if is_already_weighed(day, history.latest) {
    if grams > @contents_g - @logged_g { fail Refusal.not_enough }
    self = @rebalanced(@contents_g, @logged_g + grams, @binned_g, @remaining_g)
    return 0
  }

  kept = @before_discard(history)
  if grams > kept.remaining_g { fail Refusal.not_enough }
  logged = log_plus(@logged_g, grams)
  changed = kept.rebalanced(@contents_g, logged, kept.binned_g, kept.remaining_g - grams)
  replay_discard(edit self, changed, history)
}

// Logs what was spilled on `day`. Like a use, that comes off the remainder unless the latest
// weighing has already taken it off.
pub fn Container.spill(edit self, grams: Portion, day: Day, history: History) {
  spec is_before_weighing = history.latest is some(weighing) and day < weighing.day
  claim succeeds
    == (old @life.opened_on is some(opened)
      and opened <= day
      and not old @is_discarded
      and grams
        <= if is_before_weighing {
          old @used_g + old @missing_g - history.unweighed_g
        } else {
          old @remaining_g
        })

  claim if fails { self == old self }
  claim if succeeds { @binned_g == old @binned_g + grams }
  claim if succeeds and not is_before_weighing {
    @remaining_g == old @remaining_g - grams
      and @used_g == old @used_g
      and @missing_g == old @missing_g
  }

  // Nothing is taken out a second time, and what was used since the weighing stays.
  claim if is_before_weighing { @remaining_g == old @remaining_g }
  claim @used_g >= min(old @used_g, history.unweighed_g)
  claim @life == old @life and @contents_g == old @contents_g and @logged_g == old @logged_g

  if @is_discarded { fail Refusal.discarded }
  opened = @life.opened_on else fail Refusal.sealed
  if day < opened { fail Refusal.not_yet_open }
  if is_already_weighed(day, history.latest) {
    if grams > @room_in_weighing(history) { fail Refusal.not_enough }
    self = @rebalanced(@contents_g, @logged_g, @binned_g + grams, @remaining_g)
    return
  }

  if grams > @remaining_g { fail Refusal.not_enough }
  @remaining_g -= grams
  @binned_g += grams
}

// Whatever is left becomes waste.
pub fn Container.discard(edit self) {
  claim succeeds == not old @is_discarded
  claim @is_discarded
  claim @logged_g == old @logged_g and @missing_g == old @missing_g
  claim @life == old @life and @contents_g == old @contents_g and @used_g == old @used_g

  if @is_discarded { fail Refusal.discarded }
  self = @thrown_away()
}

fn Container.thrown_away(self) -> Container {
  Container { ..self, binned_g: @binned_g + @remaining_g, remaining_g: 0, is_discarded: true }
}

// Pours some into a new pot, and returns the pot. What's poured becomes the pot's contents, and is
// no longer this container's. A sealed jar has to be opened to be poured from, so that opens it.
pub fn Container.decant(
  edit self,
  grams: Portion,
  day: Day,
  pot_tare: Weight? = none,
) -> Container {
  claim succeeds == (is_within_limits(old @life, day) and grams <= old @remaining_g)
  claim if fails { self == old self }

  // Neither date is reset, in the pot or in its source.
  claim if succeeds { result.life == @life }
  claim if succeeds { @life.opened_on == some(old @life.opened_on else day) }
  claim @life.printed_expiry == old @life.printed_expiry
    and @life.keeps_days == old @life.keeps_days
  claim if succeeds { result.life.use_by() <= (old @life).use_by() }

  // Nothing is made or lost.
  claim @logged_g == old @logged_g and @missing_g == old @missing_g
  claim if succeeds { result.contents_g == grams and result.remaining_g == grams }
  claim if succeeds { @contents_g + grams == old @contents_g }
  claim if succeeds {
    @remaining_g + grams == old @remaining_g and @used_g == old @used_g
  }

  if @is_discarded { fail Refusal.discarded }
  if not @life.is_good_on(day) { fail Refusal.expired }
  if grams > @remaining_g { fail Refusal.not_enough }
  @life = @life.opened(day)
  @contents_g -= grams
  @remaining_g -= grams
  Container { life: @life, contents_g: grams, remaining_g: grams, tare_g: pot_tare }
}

// Pours some of `source` into this pot. A pot has one set of dates, so it takes nothing with
// others.
pub fn Container.top_up(edit self, edit source: Container, grams: Portion, day: Day) {
  claim succeeds
    == (not old @is_discarded
      and is_within_limits(old source.life, day)
      and grams <= old source.remaining_g
      and (old source.life).opened(day) == old @life
      and old @contents_g + grams <= 100_000)
  claim if fails { self == old self and source == old source }

  // The grams move, and nothing else changes but that a sealed source is opened.
  claim if succeeds {
    self == Container {
      ..old self,
      contents_g: old @contents_g + grams,
      remaining_g: old @remaining_g + grams,
    }
  }

  claim if succeeds {
    source == Container {
      ..old source,
      life: (old source.life).opened(day),
      contents_g: old source.contents_g - grams,
      remaining_g: old source.remaining_g - grams,
    }
  }

  // Nothing in the pot keeps for longer than it would have, and nothing good is mixed with bad.
  claim if succeeds {
    @life.use_by() <= min((old @life).use_by(), (old source.life).use_by())
  }

  claim if succeeds { is_within_limits(@life, day) }

  if @is_discarded { fail Refusal.discarded }
  var rest = copy source
  poured = rest.decant(grams, day)
  if poured.life != @life { fail Refusal.other_jar }

  // No jar holds more than 100 kg, so any more has come from two.
  @contents_g = Weight.of(@contents_g + poured.contents_g) else fail Refusal.other_jar
  @remaining_g += poured.remaining_g
  source = rest
}

// Takes a reading of the scale, which has the container on it. A sealed jar is full, so its reading
// gives its tare. For an open one, the scale is believed over the log.
pub fn Container.weigh(edit self, gross: Weight, new_tare: Weight?) {
  claim if old @life.opened_on is none {
    succeeds == (not old @is_discarded and new_tare is none and gross >= old @remaining_g)
      and @remaining_g == old @remaining_g
  } else {
    succeeds
      == (not old @is_discarded
        and (new_tare else old @tare_g) is some(tare)
        and tare <= gross <= tare + old @contents_g - old @binned_g)
  }

  claim if fails { self == old self }
  claim if succeeds { @tare_g is some(tare) and tare + @remaining_g == gross }
  claim if succeeds and new_tare is not none { @tare_g == new_tare }
  claim if new_tare is none and @life.is_open() { @tare_g == old @tare_g }

  // A reading can be wrong, so it destroys nothing that the next one would need.
  claim @logged_g == old @logged_g and @binned_g == old @binned_g
  claim @life == old @life and @contents_g == old @contents_g

  if @is_discarded { fail Refusal.discarded }
  if not @life.is_open() {
    if new_tare is not none { fail Refusal.sealed }
    if gross < @remaining_g { fail Refusal.too_light }
    @tare_g = gross - @remaining_g
    return
  }

  tare = (new_tare else @tare_g) else fail Refusal.tare_unknown
  if gross < tare { fail Refusal.too_light }
  if gross - tare > @contents_g - @binned_g { fail Refusal.too_heavy }
  self = @rebalanced(@contents_g, @logged_g, @binned_g, remaining: gross - tare)
  @tare_g = tare
}

// A use or a spill that was logged wrongly. A use is dated by its class.
pub data Mistake { entry_id: Int, day: Day, is_use: Bool }

// Raises or lowers what was logged. If the latest weighing came after the entry, or after its day,
// the remainder is already right, and stays as it is. Returns how far any discard moves.
pub fn Container.correct(edit self, mistake: Mistake, by: Adjustment, history: History) -> Grams {
  require history.discarded_g() <= @binned_g

  spec is_settled = history.latest is some(weighing)
    and (mistake.entry_id < weighing.entry_id or mistake.day < weighing.day)
  spec is_use = mistake.is_use
  spec thrown_away = if old @is_discarded { history.discard?.grams else 0 } else { Grams(0) }

  // No total may fall below zero. Only what has gone can be put back, and only what a weighing
  // found to be gone can turn out to have been spilled before it.
  claim succeeds
    == ((if is_use { old @logged_g + by >= 0 } else { old @binned_g + by >= thrown_away })
      and (if not is_settled { by <= old @remaining_g + thrown_away })
      and (if is_use and not is_settled { -by <= old @used_g + old @missing_g })
      and (if is_settled and is_use and by > 0 { old @logged_g + by <= old @contents_g })
      and (if is_settled and not is_use and by > 0 {
        by <= old @used_g + old @missing_g - history.unweighed_g
      }))

  claim if fails { self == old self }
  claim if succeeds {
    result == if @is_discarded and not is_settled { -by } else { Grams(0) }
  }

  claim if succeeds and is_use {
    @logged_g == old @logged_g + by and @binned_g == old @binned_g + result
  }

  claim if succeeds and not is_use {
    @logged_g == old @logged_g and @binned_g == old @binned_g + by + result
  }

  // No correction of a spill takes away what was used since the weighing.
  claim if not is_use { @used_g >= min(old @used_g, history.unweighed_g) }

  claim if succeeds and not is_settled { @remaining_g + result == old @remaining_g - by }
  claim if is_settled or @is_discarded { @remaining_g == old @remaining_g }
  claim @life == old @life and @contents_g == old @contents_g

  kept = @before_discard(history)
  var logged: Grams = @logged_g, spilled: Grams = kept.binned_g, left: Grams = kept.remaining_g
  if mistake.is_use { logged = log_plus(logged, by) } else { spilled += by }
  if has_scale_seen(mistake.entry_id, mistake.day, history.latest) {
    room = if mistake.is_use { @contents_g - @logged_g } else { @room_in_weighing(history) }
    if by > 0 and by > room { fail Refusal.does_not_fit }
  } else {
    left -= by
  }

  if logged < 0 or spilled < 0 or left < 0 or spilled + left > @contents_g {
    fail Refusal.does_not_fit
  }

  replay_discard(edit self, kept.rebalanced(@contents_g, logged, spilled, left), history)
}

// Corrects this container's half of a pouring, whose entry is given. Its contents change `by` that
// much, and the other container's by the opposite. Returns how far any discard moves.
pub fn Container.correct_pouring(
  edit self,
  entry_id: Int,
  by: Adjustment,
  history: History,
) -> Grams {
  require history.discarded_g() <= @binned_g

  spec is_weighed_since = history.latest is some(weighing) and entry_id < weighing.entry_id
  spec thrown_away = if old @is_discarded { history.discard?.grams else 0 } else { Grams(0) }

  // No total may fall below zero, and no weighing may have found more than could have been there.
  claim succeeds
    == (old @contents_g + by <= 100_000
      and (by >= 0
        or -by
          <= if is_weighed_since {
            old @used_g + old @missing_g - history.unweighed_g
          } else {
            old @remaining_g + thrown_away
          }))

  claim if fails { self == old self }
  claim if succeeds {
    @contents_g == old @contents_g + by and @binned_g == old @binned_g + result
  }

  claim if succeeds {
    result == if @is_discarded and not is_weighed_since { by } else { Grams(0) }
  }

  claim if is_weighed_since or @is_discarded { @remaining_g == old @remaining_g }
  claim if not is_weighed_since { @used_g == old @used_g and @missing_g == old @missing_g }

  // What was used since the weighing stays, and so do the log and the dates.
  claim @used_g >= min(old @used_g, history.unweighed_g)
  claim @logged_g == old @logged_g and @life == old @life and @is_discarded == old @is_discarded

  // No jar holds more than 100 kg, so any more would take the other container below zero.
  contents = Weight.of(@contents_g + by) else fail Refusal.does_not_fit
  kept = @before_discard(history)
  var left: Grams = kept.remaining_g
  if history.latest is some(weighing) and entry_id < weighing.entry_id {
    if by < 0 and -by > @room_in_weighing(history) { fail Refusal.does_not_fit }
  } else {
    left += by
  }

  if left < 0 { fail Refusal.does_not_fit }
  replay_discard(edit self, kept.rebalanced(contents, @logged_g, kept.binned_g, left), history)
}

// What's neither left nor binned is use, as far as the log goes, and the rest is missing.
fn Container.rebalanced(
  self,
  contents: Weight,
  logged: Total,
  binned: Weight,
  remaining: Weight,
) -> Container {
  require binned + remaining <= contents, not @is_discarded or remaining == 0

  gone = contents - binned - remaining
  used = min(logged, gone)
  Container {
    ..self,
    contents_g: contents,
    logged_g: logged,
    used_g: used,
    binned_g: binned,
    missing_g: gone - used,
    remaining_g: remaining,
  }
}

// ## A container's past

// What a use, a spill or a correction needs to know from a container's entries.
pub data History {
  latest: Weighing? = none,
  unweighed_g: Total = 0,  // logged use that the weighing hasn't seen, which `use` doesn't read
  discard: Discard? = none,
}

// Entries are numbered in the order that they're made.
pub data Weighing { entry_id: Int, day: Day }

// When a container was thrown away, and what that binned, after any corrections.
pub data Discard { day: Day, grams: Weight }

fn History.discarded_g(self) -> Weight { @discard?.grams else 0 }

// Whether a container's latest weighing has seen what was used or spilled on `day`. If the two
// share a day, nobody can tell which came first, and it's taken to have happened when it's logged.
fn is_already_weighed(day: Day, latest: Weighing?) -> Bool {
  latest is some(weighing) and day < weighing.day
}

pub fn has_scale_seen(entry_id: Int, day: Day, latest: Weighing?) -> Bool {
  weighing = latest else return false
  entry_id < weighing.entry_id or is_already_weighed(day, weighing)
}

// What the latest weighing found to be gone, less the spills before it.
fn Container.room_in_weighing(self, history: History) -> Grams {
  @used_g + @missing_g - history.unweighed_g
}

// A discard measures nothing, and bins whatever the books have left. So a late use or a correction
// is worked out on the container as it was just before any discard, which is then replayed.
fn Container.before_discard(self, history: History) -> Container {
  require history.discarded_g() <= @binned_g

  if not @is_discarded { return self }
  grams = history.discarded_g()
  Container { ..self, binned_g: @binned_g - grams, remaining_g: grams, is_discarded: false }
}

// Replaces `container` with `changed`, which is thrown away again if it had been. Returns how far
// that moves the discard, which is above zero if it now bins more.
fn replay_discard(edit container: Container, changed: Container, history: History) -> Grams {
  if not container.is_discarded {
    container = changed
    return 0
  }

  container = changed.thrown_away()
  changed.remaining_g - history.discarded_g()
}
