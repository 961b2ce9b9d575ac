import ../store
import ./verdict { Verdict }

pub view OutlookScreen() {
  if store.findings.outlook is some(ahead) {
    <Verdict ahead={ahead}/>
  }
}
