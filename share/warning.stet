// How the server tells the page that a correction needs a second step, and over how many days.
import calls { CallError }

// The days are in the code, since the page isn't given a message's values. Only a page from an
// older release shows the message.
const prefix = "warn_of:"

pub fn refusal(days: Int) -> CallError {
  calls.invalid("This correction has to be confirmed. Reload the page, and try again.")
    .with_code("{prefix}{days}")
}

// It's none for any other refusal.
pub fn days_in(error: CallError) -> Int? { error.code?.strip_prefix(prefix)?.to_int() }

expect days_in(refusal(274)) == 274 and days_in(calls.invalid("No.")) is none
