// Where all the lithium is. The total is added up afresh from the cells, and never changes.
import ../tally { Tally }

table Place | label: Str {
  graphite  | "Graphite"
  metal     | "Plated metal"
  liquid    | "Liquid"
  cathode   | "Cathode"
  dead      | "Dead lithium"
}

fn units_in(place: Place, tally: Tally) -> Int {
  match place {
    :graphite => tally.graphite
    :metal => tally.metal
    :liquid => tally.liquid
    :cathode => tally.cathode
    :dead => tally.dead
  }
}

pub view Ledger(tally: Tally) {
  <section class="ledger">
    <h2>"Where the lithium is"</h2>
    <div class="shares">
      for place in Place.all {
        share = 100 * F64(units_in(place, tally)) / F64(tally.total())
        <div class="in-{place.name}" style.width="{share}%"></div>
      }
    </div>
    <dl>
      for place in Place.all {
        <div>
          <dt><i class="in-{place.name}"></i>{place.label}</dt>
          <dd>{units_in(place, tally).with_commas()}</dd>
        </div>
      }
      <div class="total"><dt>"All units"</dt><dd>{tally.total().with_commas()}</dd></div>
    </dl>
  </section>
}
