import ../store
import ./replay_chart { ReplayChart }
import ./season { Loads, Years }
import ./verdict { Verdict }

pub view OutlookScreen() {
  if store.findings.outlook is some(ahead) {
    <Verdict ahead={ahead}/>
    <ReplayChart ahead={ahead}/>
    <div class="pair">
      <Loads ahead={ahead}/>
      <Years ahead={ahead}/>
    </div>
  }
}
