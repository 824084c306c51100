// What several files of scenes read on the page, and do there.
import test_tabs { BrowserTab, css }
import ./cast { Actor }

// The texts that someone finds on a screen. This closes its tab, which would otherwise keep working
// while a test lets years pass.
pub fn reads(someone: Actor, path: Str, selector: Str) -> List<Text> {
  tab = someone.client.open_tab(path)
  found = tab.texts(css(selector))
  tab.close()
  found
}

// What the term's screen says of its days, until it ends.
pub fn progress(someone: Actor, term: Str) -> List<Text> {
  reads(someone, "/terms/{term}", ".progress")
}

pub fn still_needed(holder: Actor) -> List<Text> { reads(holder, "/", ".still-needed") }

// Opens a correction's form by its button, and sends it.
pub fn correct(office: BrowserTab, button: Str, fields: [(Str, Str)] = [], reason: Str = "A slip") {
  office.click(button)
  send_correction(office, fields, reason: reason)
}

// Fills in the form that's open, and sends it. Each field is a label and its text.
pub fn send_correction(office: BrowserTab, fields: [(Str, Str)], reason: Str = "A slip") {
  for (label, text) in fields { office.type(label, text) }
  office.type("Reason", reason)
  office.click("Record the correction")
}
