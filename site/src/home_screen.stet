// The first screen has whatever the person is most likely to have come for.
import ../../src/account
import ../../src/farms
import ../../src/trials
import ./layout { Shell }
import ./my_farms { MyFarms }
import ./trial_list { TrialList }

view HomeScreen() at "/" in Shell {
  live me = await Server.account.me()
  live listed = await Server.trials.list()
  live assignments = await Server.farms.mine()

  if @me.is_breeder {
    <TrialList listed={@listed} may_start={true}/>
  } else {
    <MyFarms assignments={@assignments}/>
  }
}
