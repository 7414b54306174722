// The ship's calendar has four weeks in every month. Time is counted in weeks, from the start of
// the first year.
pub const weeks_per_year = 48
pub const first_year = 2301

const weeks_per_month = 4

const months: List<Text> = [
  "Jan", "Feb", "Mar", "Apr", "May", "Jun", "Jul", "Aug", "Sep", "Oct", "Nov", "Dec",
]

// No voyage lasts for as long as a century.
pub type Week = Int where 0 <= it <= 100 * weeks_per_year

pub fn year_of(week: Week) -> Int { first_year + week / weeks_per_year }

// Such as "Mar 2304".
pub fn month_text(week: Week) -> Text {
  "{months[week % weeks_per_year / weeks_per_month]} {year_of(week)}"
}

// Such as "15 Mar 2304".
pub fn date_text(week: Week) -> Text { "{1 + week % weeks_per_month * 7} {month_text(week)}" }

expect date_text(0) == "1 Jan 2301"
expect date_text(47) == "22 Dec 2301"
expect date_text(154) == "15 Mar 2304"
