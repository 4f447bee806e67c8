// The page.
import ./panels/dial { Dial }
import ./panels/gauge { Gauge }
import ./panels/ledger { Ledger }
import ./panels/narrator { Narrator }
import ./panels/stage { Stage }
import ./session

view Page() {
  <main class="dark">
    <div class="bench">
      <header class="title">
        <h1>"Inside a Charging Battery"</h1>
        <p>"A second here is a minute in the battery."</p>
      </header>
      <Stage/>
    </div>
    <aside>
      <Gauge now={session.latest}/>
      <Dial/>
      <Narrator situation={session.latest.situation()}/>
      <Ledger tally={session.latest.tally}/>
    </aside>
  </main>
}
