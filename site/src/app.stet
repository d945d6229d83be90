// Map the Rising Air: a puzzle about finding thermals with a gauge that's always a little late.
import icons { Icon }
import widgets/dialog
import ./state/game
import ./state/hand
import ./views/debrief { Debrief }
import ./views/help { Help }
import ./views/instruments { Instruments }
import ./views/launch { LaunchPanel }
import ./views/levels { LevelPicker }
import ./views/log { FlightLog, LagSlider }
import ./views/map { LandMap }
import ./views/report { InFlight, MailDown }
import ./views/sketch { SketchPanel }
import ./views/toolbar { Toolbar }

var shows_help = false

view Page() {
  <div class="page dark" on.keydown.escape={hand.cancel()}>
    <header>
      <h1><Icon name={icons.wind}/>"Map the Rising Air"</h1>
      <LevelPicker/>
      <button class="ghost" on.click={@shows_help = true}>
        <Icon name={icons.circle_question_mark}/>"How to play"
      </button>
    </header>
    <main>
      <div class="stage"><Toolbar/><LandMap/></div>
      <FlightLog/>
      <aside>
        <Instruments/>
        match game.phase {
          :scouting => {
            <LagSlider/>
            <SketchPanel/>
            <LaunchPanel/>
          }
          :mail_in_flight => <InFlight/>
          :mail_down => <MailDown/>
          :over => <Debrief/>
        }
      </aside>
    </main>
    if @shows_help { <Help on.close={@shows_help = false}/> }
    <dialog.ConfirmDialog/>
  </div>
}
