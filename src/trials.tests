import test_tabs { css }
import server/scenarios { TestClient, anonymous }
import ../share/plan { Varieties }
import ./account { joined }
import ./main { play }
import ./people { invited }

// The varieties' ids count from 1.
pub fn plan_of(names: [Str]) -> Plan {
  varieties = List.filled_by(names.size, i => Variety { id: i + 1, name: names[i] })
  Plan { name: "Middle Belt", varieties }
}

test "a breeder starts a trial, and is told of a variety that's listed twice"
    with scenarios, test_tabs {
  play(() => {
    tab = invited("bisi", :breeder).0.open_tab("/")
    tab.click("New trial")
    tab.type("Trial name", "Middle Belt")
    tab.type("Variety 1", "Hardy")
    tab.type("Variety 2", "Bounty")
    expect tab.is_disabled("Remove variety 1")
    tab.click("Add a variety")
    tab.type("Variety 3", " hardy")
    tab.click("Start trial")
    expect tab.texts(css(".field-error")) == ["That variety is listed twice."]

    tab.type("Variety 3", "Local")
    tab.click("Start trial")
    tab.visit("/")
    expect tab.texts(css(".card hgroup > *")) == ["Middle Belt", "Led by bisi"]
    expect tab.texts(css(".variety-list li")) == ["Hardy", "Bounty", "Local"]
  })
}

test "an officer or a visitor can't start a trial" with scenarios {
  play(() => {
    starting = Server.trials.start(plan_of(["Hardy", "Bounty"]))
    expect joined("ada").send(starting) fails e and e.kind is :forbidden
    expect anonymous().send(starting) fails e and e.kind is :signed_out
  })
}

test "a trial has 2 to 8 varieties, each with its own id" {
  count = each(0..=9)
  varieties = List.filled_by(count, id => Variety { id, name: "V{id}" })
  expect (Varieties.of(varieties) is not none) == (2 <= count <= 8)
  expect Varieties.of([Variety { id: 1, name: "A" }, Variety { id: 1, name: "B" }]) is none
}
