// How the server tells the page that a correction needs a second step, and over how many days.
import calls { CallError }

const code = "needs_warning"

pub fn refusal(days: Int) -> CallError {
  calls.invalid(`This affects {days} days and can't be undone, so it has to be confirmed.`)
    .with_value("days", "{days}")
    .with_code(code)
}

// It's none for any other refusal.
pub fn days_in(error: CallError) -> Int? {
  if error.code != code { return none }
  (try (try error.message_template()).values.first()).1.to_int()
}

expect days_in(refusal(274)) == 274 and days_in(calls.invalid("No.")) is none
