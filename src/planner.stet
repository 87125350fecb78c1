// All that the user supplies.
import ./appointments { Appointment }
import ./binder { Binder }
import ./calendar { DateRange, Weekday }
import ./clock { Span }
import ./sheet { Sheet }

pub data Planner {
  title: Text?,
  binder: Binder,
  range: DateRange,
  first_weekday: Weekday,
  working_hours: Span,
  appointments: List<Appointment> = [],
  sheet: Sheet? = none,  // the paper to print on, if it's to be cut into pages
} where binder.has_room()
