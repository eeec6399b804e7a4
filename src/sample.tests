import test_tabs { BrowserTab, css, open_tab }
import server/scenarios
import ./account { sign_in_by_form, signed_in }
import ./main { play }
import ./page_helpers { pick }

test "a dispatcher loads the sample once, and its routes all join up" with scenarios, test_tabs {
  play(() => {
    admin = signed_in("admin")
    tab = admin.open_tab("/network")
    tab.click("Load a sample network")
    expect tab.texts(css(".route-number")) == ["1", "2", "4", "7"]
    expect tab.count(css(".alert")) == 0 and not tab.is_visible("Load a sample network")
    expect admin.send(Server.sample.load()) fails e and e.message.contains("empty network")
  })
}

fn reserve_by_form(tab: BrowserTab, crew: Str, codes: Str) {
  for press in ["Work", "Reserve wire"] { tab.click(press) }
  pick(tab, "2", codes)
  tab.type("What's the work?", "New insulators")
  tab.type("For which crew?", crew)
  tab.click("Reserve")
}

test "README.md's example goes as it says" with scenarios, test_tabs {
  play(() => {
    tab = open_tab("/")
    sign_in_by_form(tab, "admin", "a-password")
    for press in ["Network", "Load a sample network", "People"] { tab.click(press) }
    for crew in ["Wires", "Trees"] {
      tab.click("Add a crew")
      tab.type("Crew's name", crew)
      tab.click("Save")
    }

    reserve_by_form(tab, "Wires", "14 15")
    expect tab.address() == "/book/1"
    reserve_by_form(tab, "Trees", "24")
    blocked = "Route 2 would have 1,580 m of dead wire (sections 14, 15 and 24) now, but its buses can go only 1,500 m on batteries. It joins up with booking #1"
    expect tab.has_text(css(".verdict"), blocked) and tab.has_text(css(".form-error"), blocked)

    for press in ["Work", "Switch off #1", "Switch it off", "Diagram"] { tab.click(press) }
    expect tab.has_text(css("hgroup"), "2 sections off (970 m)")
    for press in ["Work", "Release #1", "All clear, release it", "Diagram"] { tab.click(press) }
    expect tab.has_text(css("hgroup"), "All wire live")
  })
}
