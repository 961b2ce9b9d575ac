import ../store
import ./replay_chart { ReplayChart }
import ./verdict { Verdict }

pub view OutlookScreen() {
  if store.findings.outlook is some(ahead) {
    <Verdict ahead={ahead}/>
    <ReplayChart ahead={ahead}/>
  }
}
