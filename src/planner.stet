// All that the user supplies.
import ./appointments { Appointment }
import ./binder { Binder }
import ./calendar { DateRange, Weekday }
import ./clock { Span }

pub data Planner {
  title: Text?,
  binder: Binder,
  range: DateRange,
  first_weekday: Weekday,
  working_hours: Span,
  appointments: List<Appointment> = [],
} where binder.has_room()
