import test_tabs { css }
import server/scenarios
import ./account { signed_in }
import ./main { play }

test "a dispatcher loads the sample once, and its routes all join up" with scenarios, test_tabs {
  play(() => {
    admin = signed_in("admin")
    tab = admin.open_tab("/network")
    tab.click("Load a sample network")
    expect tab.texts(css(".route-number")) == ["1", "2", "4", "7"]
    expect tab.count(css(".alert")) == 0 and not tab.is_visible("Load a sample network")
    expect admin.send(Server.sample.load()) fails e and e.message.contains("empty network")
  })
}
