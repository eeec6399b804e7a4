import test_tabs { css }
import server/scenarios { becomes_true }
import ./account { joined, signed_in }
import ./main { play }
import ./people { id_of }

with scenarios

test "a newcomer waits until a dispatcher puts them in a crew, and is out again without one"
    with test_tabs {
  play(() => {
    newcomer = joined("ann").open_tab("/")
    expect newcomer.is_visible("You're nearly in")

    office = signed_in("admin").open_tab("/people")
    expect office.is_visible("Needs a crew")
    office.click("Add a crew")
    office.type("Crew's name", "Zeleň")
    office.type("Trade", "Tree trimming")
    office.type("Phone on site", "602 111 222")
    office.click("Save")
    expect office.is_visible("Tree trimming · 602 111 222")

    office.type("Crew of ann@example.com", "Zeleň")
    expect becomes_true(15s, () => not newcomer.is_visible("You're nearly in"))
    expect not office.is_visible("Needs a crew")
      and newcomer.count(css("nav a", text: "People")) == 0

    office.type("Crew of ann@example.com", "No crew")
    expect becomes_true(15s, () => newcomer.is_visible("You're nearly in"))
  })
}

test "a crew can be renamed, but not to another's name" with test_tabs {
  play(() => {
    admin = signed_in("admin")
    for name in ["North", "South"] {
      _ = admin.send(Server.crews.add(CrewDetails { name, trade: :maintenance, phone: "" }))
    }

    tab = admin.open_tab("/people")
    tab.click("Change South")
    tab.type("Crew's name", "north")
    tab.click("Save")
    expect tab.is_visible("There's already a crew with that name.")
    tab.type("Crew's name", "East")
    tab.click("Save")
    expect tab.texts(css(".list b")) == ["East", "North"]
  })
}

test "nobody puts themselves in a crew, or is put in one that doesn't exist" {
  play(() => {
    (admin, ann) = (signed_in("admin"), joined("ann"))
    crew_id = admin.send(Server.crews.add(CrewDetails { name: "North", trade: :other, phone: "" }))
    ann_id = id_of(admin, "ann")
    expect ann.send(Server.crews.assign(ann_id, crew_id)) fails e and e.kind is :forbidden
    expect admin.send(Server.crews.assign(ann_id, "none")) fails e and e.kind is :not_found
    expect admin.send(Server.crews.assign("nobody", crew_id)) fails e and e.kind is :not_found
  })
}
