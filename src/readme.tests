// The example in README.md, step by step.
import test_tabs { BrowserTab, css, open_tab, role }
import server/scenarios { checkpoint }
import ./account { mailed_code, sign_in_by_form }
import ./main { play }

// Returns the code at the end of their invitation's link.
fn add_and_invite(tab: BrowserTab, name: Str, home: Str) -> Text {
  tab.click(role(:link, "People"))
  tab.click("Add a person")
  tab.type("Full name", name)
  tab.click(role(:radio, home))
  tab.click("Add")
  tab.click(name)
  tab.click("Invite by email")
  tab.type("Their email", "{name.lower_ascii()}@example.com")
  since = checkpoint()
  tab.click("Send the invitation")
  mailed_code(name, since)
}

fn accept_invitation(tab: BrowserTab, name: Str, code: Str) {
  tab.visit("/reset#{code}")
  tab.type("Password", "a-password")
  tab.click("Set password")
  tab.click("Sign in with it")
  sign_in_by_form(tab, name, "a-password")
}

test "the README's example leads from an empty server to an approved stand-in"
    with scenarios, test_tabs {
  set_time_limit(2m)
  play(() => {
    tab = open_tab("/")
    sign_in_by_form(tab, "admin", "a-password")
    tab.click("Enter the town's name and the rest period")
    tab.type("Town", "Yalina")
    tab.type("Months of rest", "12")
    tab.click("Save")
    tab.click("Posts")
    tab.click("Add a post")
    tab.type("Name of the post", "Topil")
    tab.click("Add")
    anas_code = add_and_invite(tab, "Ana", "Lives abroad")
    betos_code = add_and_invite(tab, "Beto", "Lives in town")
    tab.click("Terms")
    tab.click("Name someone")
    tab.type("Post", "Topil")
    tab.type("Who was named", "Ana")
    tab.type("First day", "2035-01-01")
    tab.click("Record the naming")

    accept_invitation(tab, "beto", betos_code)
    tab.click("Posts")
    tab.click("I would cover this")
    accept_invitation(tab, "ana", anas_code)
    tab.click("Find a stand-in")
    tab.click("Ask Beto")
    tab.click("Send the request")
    for (name, button) in [("beto", "Agree"), ("admin", "Approve")] {
      tab.click("Sign out")
      sign_in_by_form(tab, name, "a-password")
      tab.click(button)
    }

    expect tab.is_visible("The arrangement is approved.")
    tab.click("Terms")
    tab.click("Topil · Ana")
    expect tab.texts(css("main > header .badge, .stint small:last-child, .progress"))
      == ["Stand-in: Beto", "Then rests through Dec 31, 2036.", "365 of 365 days covered."]
  })
}
