// The page.
import widgets/shortcuts
import widgets/tooltips
import ./panels/challenge { Challenge }
import ./panels/charts { Charts }
import ./panels/dial { Dial }
import ./panels/gauge { Gauge }
import ./panels/ledger { Ledger }
import ./panels/narrator { Narrator }
import ./panels/stage { Stage }
import ./panels/toolbar { Toolbar }
import ./panels/wear { Wear }
import ./session

type Shortcut = grain | channel | undo

const keys: List<shortcuts.Command<Shortcut>> = [
  shortcuts.Command { id: :grain, label: "Draw grains", keys: "g" },
  shortcuts.Command { id: :channel, label: "Cut channels", keys: "c" },
  shortcuts.Command { id: :undo, label: "Undo", keys: "mod+z" },
]

fn run(shortcut: Shortcut) {
  match shortcut {
    :grain => toolbar.pick(:grain)
    :channel => toolbar.pick(:channel)
    :undo => session.send(:draw(:undo))
  }
}

view Page() {
  var listener = shortcuts.Listener()

  <main class="dark" on.keydown={if @listener.press(event, keys) is some(id) { run(id) }}>
    <div class="bench">
      <header class="title">
        <h1>"Inside a Charging Battery"</h1>
        <p>"Draw on it, and drag the charging rate. A second here is a minute inside."</p>
      </header>
      <Stage/>
      <Toolbar/>
      <Charts past={session.past}><Wear/></Charts>
    </div>
    <aside>
      <Gauge now={session.latest}/>
      <Dial/>
      <Narrator situation={session.caption}/>
      <Challenge/>
      <Ledger tally={session.latest.tally}/>
    </aside>
    <tooltips.Tooltips/>
  </main>
}
