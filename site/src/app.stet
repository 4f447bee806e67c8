// The page.
import ./session

view Page() {
  <main>
    <session.Picture
      role="img"
      aria-label="A slice through a battery, with grains of graphite that change color as they fill."
    />
    if session.has_gpu == false { <p>"The picture needs a browser with WebGPU."</p> }
  </main>
}
