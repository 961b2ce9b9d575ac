import ../drawing/section { Section }
import ../store
import ./replay_chart { ReplayChart }
import ./season { Loads, Years }
import ./verdict { Verdict }
import ./warning_list { WhatTheLogLacks }

pub view OutlookScreen() {
  if store.findings.outlook is some(ahead) {
    <Verdict ahead={ahead}/>
    <ReplayChart ahead={ahead}/>
    <div class="pair">
      <Loads ahead={ahead}/>
      <Years ahead={ahead}/>
    </div>
  } else {
    <FirstDip/>
  }
}

view FirstDip() {
  <div class="pair">
    <section class="panel"><Section house={store.book.house} level={none}/></section>
    <section class="panel">
      <h1>"Begin with a dip"</h1>
      <p>
        "Lower a stick to the floor of the cistern, and log its wet length. One dip gives a first "
        "forecast. After that, a dip each week and a note of each rain teach the page your house."
      </p>
      <WhatTheLogLacks/>
      <div class="row">
        <a class="button primary" href="?screen=log">"Log a dip"</a>
        <a class="button" href="?screen=house">"Bring in past rain"</a>
      </div>
    </section>
  </div>
}
