import ./findings { Findings }

pub view LedgerScreen() {
  <Findings/>
}
