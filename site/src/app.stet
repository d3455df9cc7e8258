import icons { Icon }
import locale
import ./sample
import ./views/headline { Headline }
import ./workspace

view Page() {
  <div class="masthead dark">
    <TopBar/>
    <div class="hero"><Headline/></div>
  </div>
}

view TopBar() {
  <header class="top-bar">
    <h1>
      <span class="roundel"><Icon name={icons.bus_front}/></span>"Ridership from sampled trips"
    </h1>
    <p id="source" class="muted">
      "{sample.agency}, a made-up sample"
      if workspace.current.coverage.span() is some((first, last)) {
        " · {locale.date(first)} to {locale.date(last)}"
      }
    </p>
  </header>
}
