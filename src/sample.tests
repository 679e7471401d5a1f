import test_tabs
import server/scenarios
import ./account { joined }
import ./main { play }
import ./people { invited }

test "a breeder can load the sample, and an officer can't" with scenarios, test_tabs {
  play(() => {
    expect joined("ada").send(Server.sample.load()) fails e and e.kind is :forbidden
    tab = invited("bisi", :breeder).0.open_tab("/")
    tab.click("Load a sample trial")
    expect tab.is_visible("24 of 27 farms complete") and tab.is_visible("Made-up data")
  })
}
