// When a container's contents go off.
import sql { Row }
import ./days { Day }

// A product's limit after opening. The day that it's opened is the first of these days.
pub type KeepsDays = Int where 1 <= it <= 3650

pub data Life is Row { printed_expiry: Day, keeps_days: KeepsDays, opened_on: Day? }

// The last day on which the contents may be used.
pub fn Life.use_by(self) -> Day {
  claim Int(result) == match @opened_on {
    none => Int(@printed_expiry)
    some(opened) => min(Int(@printed_expiry), Int(opened) + @keeps_days - 1)
  }

  opened = @opened_on else return @printed_expiry
  days_to_printed = Int(@printed_expiry) - Int(opened)
  if days_to_printed < @keeps_days { @printed_expiry } else { Day(Int(opened) + @keeps_days - 1) }
}

pub fn Life.is_open(self) -> Bool { @opened_on is not none }

pub fn Life.is_good_on(self, day: Day) -> Bool {
  claim result == is_within_limits(self, day)

  day <= @use_by()
}

// What "not expired" means to the person whose skin it goes on, for the claims of other modules.
pub spec fn is_within_limits(life: Life, day: Day) -> Bool {
  if day > life.printed_expiry { return false }
  opened = life.opened_on else return true
  Int(day) - Int(opened) < life.keeps_days
}

// Opening a container that's already open changes nothing.
pub fn Life.opened(self, day: Day) -> Life {
  claim result.opened_on == some(@opened_on else day)
  claim result.printed_expiry == @printed_expiry and result.keeps_days == @keeps_days
  claim result.use_by() <= @use_by()

  Life { ..self, opened_on: @opened_on else day }
}
