import test_tabs { css, in_row }
import server/scenarios
import ./cast { Cast, add_post, move_home, would_cover }
import ./main { play }

with scenarios, test_tabs

test "the secretary adds, edits and removes a post" {
  play(() => {
    office = Cast().rosa.client.open_tab("/posts")
    expect office.is_visible("Whoever serves a term then rests for 12 months.")
    office.click("Add a post")
    office.type("Name of the post", "topil")
    office.click("Add")
    expect office.is_visible("There's already a post with that name.")
    office.type("Name of the post", "Mayordomo")
    office.click("Add")

    office.click("Edit Mayordomo")
    office.type("Months in a term", "18")
    office.click("Save")
    expect office.texts(css(".card .badge")) == ["12 months", "18 months"]

    office.click("Remove Topil")
    office.click("Remove")
    expect office.texts(css(".card h2")) == ["Mayordomo"]
  })
}

test "each post counts the residents who would cover it, and not those who have left" {
  play(() => {
    Cast { rosa, ana, beto, cira, topil } = Cast()
    _ = add_post(rosa, "Mayordomo")
    for resident in [copy rosa, copy cira] { would_cover(resident, topil) }
    move_home(cira, :abroad)
    tab = beto.client.open_tab("/posts")
    tab.click(in_row("Topil", "I would cover this"))
    counts: List<Text> = ["2 residents would cover it", "Nobody would cover it yet"]
    expect ana.client.open_tab("/posts").texts(css(".card small")) == counts

    tab.click(in_row("Topil", "I would cover this"))
    expect tab.texts(css(".card small"))[0] == "1 resident would cover it"
  })
}

test "someone who lives abroad can't say that they would cover a post" {
  play(() => {
    Cast { ana, topil, .. } = Cast()
    expect not ana.client.open_tab("/posts").is_visible("I would cover this")
    expect would_cover(ana, topil) fails e and e.kind is :forbidden
  })
}
