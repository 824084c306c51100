import calls { Edit }
import test_tabs { css }
import server/scenarios { wait }
import ./account { joined, signed_in }
import ./cast { Cast, name_for, set_rest }
import ./main { play }

test "the secretary enters the rest period, and is told of a mistake" with scenarios, test_tabs {
  play(() => {
    tab = signed_in("admin").open_tab("/town")
    tab.type("Town", "Santa María Yalina")
    tab.type("Months of rest", "-1")
    tab.click("Save")
    expect tab.is_visible("Enter a number of months from 0 to 240.")
    tab.type("Months of rest", "18")
    tab.click("Save")
    tab.reload()
    expect tab.value("Months of rest") == "18" and tab.has_text(css(".brand"), "Yalina")
  })
}

test "nobody else sets the rest period, and an old screen doesn't undo it" with scenarios {
  play(() => {
    first_save = Server.town.save(Edit.of(none, some(Decisions { name: "Yalina", rest_months: 6 })))
    expect joined("ana").send(first_save) fails e and e.kind is :forbidden
    admin = signed_in("admin")
    _ = admin.send(first_save)
    late = Edit.of(none, some(Decisions { name: "Yalina", rest_months: 0 }))
    expect admin.send(Server.town.save(late)) fails e and e.code == "changed_elsewhere"
    expect admin.send(Server.town.decisions())?.rest_months == 6
  })
}

test "the start day is shown beside the rest period, and never changes" with scenarios, test_tabs {
  play(() => {
    at_first = signed_in("admin").open_tab("/posts")
    expect not at_first.screen().contains("start day")
    at_first.close()
    Cast { rosa, ana, topil, .. } = Cast()
    wait(240h)
    set_rest(rosa, 6)
    _ = name_for(rosa, ana, topil, 2028)
    expect ana.client.open_tab("/posts").texts(css(".notice span")) == [
      "Whoever serves a term then rests for 6 months.",
      "The town's start day is March 1, 2027.",
    ]
    expect rosa.client.open_tab("/town").is_visible("The town's start day is March 1, 2027.")
  })
}
