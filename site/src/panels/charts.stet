// Two charts of the last hour. In each, the gap between the lines is the thing to see.
import ../history { History, between, chart_height, chart_width }

// `children` go beside them.
pub view Charts(past: History, children: view()) {
  <div class="charts">
    <Chart
      kind="fullness"
      title="Charge, last hour"
      top="100%"
      apparent_label="gauge"
      apparent={past.line(0, 1, entry => entry.gauge)}
      real_label="really inside"
      real={past.line(0, 1, entry => entry.charge)}
      zero={chart_height}
    />
    <Chart
      kind="rate"
      title="Rate"
      top="8C"
      apparent_label="asked for"
      apparent={past.line(-4, 8, entry => entry.asked)}
      real_label="flowing"
      real={past.line(-4, 8, entry => entry.current)}
      zero={chart_height * 8.0 / 12.0}
    />
    children()
  </div>
}

// `apparent` and `real` are the points of its two lines, and `zero` is how far down its axis is.
view Chart(
  kind: Literal,
  title: Str,
  top: Str,
  apparent_label: Str,
  apparent: Str,
  real_label: Str,
  real: Str,
  zero: F64,
) {
  <section class={kind}>
    <header>
      <h2>{title}</h2>
      <span class="apparent">{apparent_label}</span>
      <span class="real">{real_label}</span>
    </header>
    <div class="plot">
      <small>{top}</small>
      <small style.top="{zero}%">"0"</small>
      <svg
        viewBox="0 0 {chart_width} {chart_height}"
        preserveAspectRatio="none"
        role="img"
        aria-label={title}
      >
        <line x1="0" x2={chart_width} y1="0" y2="0"/>
        <line x1="0" x2={chart_width} y1={zero} y2={zero}/>
        <polygon points={between(apparent, real)}/>
        <polyline class="apparent" points={apparent}/>
        <polyline class="real" points={real}/>
      </svg>
    </div>
  </section>
}
