import calls { Edit }
import test_tabs { css }
import server/scenarios
import ./account { joined, signed_in }
import ./main { play }

test "the secretary enters the rest period, and is told of a mistake" with scenarios, test_tabs {
  play(() => {
    tab = signed_in("admin").open_tab("/town")
    tab.type("Town", "Santa María Yalina")
    tab.type("Months of rest", "-1")
    tab.click("Save")
    expect tab.is_visible("Enter a number of months from 0 to 240.")
    tab.type("Months of rest", "18")
    tab.click("Save")
    tab.reload()
    expect tab.value("Months of rest") == "18" and tab.has_text(css(".brand"), "Yalina")
  })
}

test "nobody else sets the rest period, and an old screen doesn't undo it" with scenarios {
  play(() => {
    first_save = Server.town.save(Edit.of(none, some(Decisions { name: "Yalina", rest_months: 6 })))
    expect joined("ana").send(first_save) fails e and e.kind is :forbidden
    admin = signed_in("admin")
    _ = admin.send(first_save)
    late = Edit.of(none, some(Decisions { name: "Yalina", rest_months: 0 }))
    expect admin.send(Server.town.save(late)) fails e and e.code == "changed_elsewhere"
    expect admin.send(Server.town.decisions())?.rest_months == 6
  })
}
