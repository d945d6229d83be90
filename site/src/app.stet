// Map the Rising Air: a puzzle about finding thermals with a gauge that's always a little late.
import icons { Icon }
import ./state/hand
import ./views/instruments { Instruments }
import ./views/log { FlightLog, LagSlider }
import ./views/map { LandMap }
import ./views/sketch { SketchPanel }
import ./views/toolbar { Toolbar }

view Page() {
  <div class="page dark" on.keydown.escape={hand.cancel()}>
    <header>
      <h1><Icon name={icons.wind}/>"Map the Rising Air"</h1>
    </header>
    <main>
      <div class="stage"><Toolbar/><LandMap/></div>
      <FlightLog/>
      <aside>
        <Instruments/>
        <LagSlider/>
        <SketchPanel/>
      </aside>
    </main>
  </div>
}
