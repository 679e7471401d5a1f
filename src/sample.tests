import test_tabs { css }
import server/scenarios
import ./account { joined }
import ./farms
import ./helpers { Team, farm_named, one_farm_trial }
import ./main { play }
import ./people { invited }
import ./plots { report_plot }
import ./trials { as_seen }

test "a breeder can load the sample, and an officer can't" with scenarios, test_tabs {
  play(() => {
    expect joined("ada").send(Server.sample.load()) fails e and e.kind is :forbidden
    tab = invited("bisi", :breeder).0.open_tab("/")
    tab.click("Load a sample trial")
    expect tab.is_visible("24 of 27 farms complete") and tab.is_visible("Made-up data")
    expect tab.texts(css(".leaders .figure")) == ["Ironroot", "Bounty"]
    tab.click("1 plot in this chart is still to be checked.")
    expect tab.texts(css(".checks header > *")) == ["Otukpo: Early Red", "Odd"]
  })
}

test "a sample isn't deleted once an officer has reported in it" with scenarios, test_tabs {
  play(() => {
    Team { bisi, ada, ada_id, .. } = one_farm_trial()
    sample_id = bisi.send(Server.sample.load())
    farm_id = bisi.send(Server.farms.add(sample_id, farm_named("Uromi", ada_id)))
    seen = as_seen(bisi, sample_id)
    report_plot(ada, farm_id, 0, :failed(:pests))
    expect bisi.send(Server.trials.delete(seen)) fails e
      and e.message.starts_with("This trial has reports")
    expect ada.send(Server.plots.field_book(farm_id)).history.size == 1

    tab = bisi.open_tab("/trials/{sample_id}/settings")
    expect tab.is_visible("Close trial") and not tab.is_visible("Delete trial")
  })
}
