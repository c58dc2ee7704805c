// The checks on a piece or a flaw in a request, beyond those that their types make. Each fails
// with 400.
import error
import ./calendar
import ./wood { Flaw, Wood }

type FullYear = Int where it >= 1000

// `field` is where the date is in the request's body.
pub fn check_cutting_date(wood: Wood, field: Str) {
  _ = error.check_field(field, FullYear.of(wood.cut_on.year), "can't be before the year 1000")
  error.check(wood.cut_on <= calendar.today(), "cut_on is in the future")
}

// This isn't a rule of `Wood`, since the reply then wouldn't name the field.
pub fn check_thin_edge(wood: Wood, field: Str) {
  _ = error.check_field(field, Size.of(wood.taper()), "can't be over the thickness")
}

pub fn check_flaw(flaw: Flaw, wood: Wood) {
  error.check(flaw.is_on(wood), "a flaw is off the piece")
}
