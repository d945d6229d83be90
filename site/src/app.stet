// Map the Rising Air: a puzzle about finding thermals with a gauge that's always a little late.
import icons { Icon }
import widgets/dialog
import ./state/beeper
import ./state/commands
import ./state/game
import ./state/repeats
import ./views/debrief { Debrief }
import ./views/help { Help }
import ./views/instruments { Instruments }
import ./views/launch { LaunchPanel }
import ./views/levels { LevelPicker }
import ./views/log { FlightLog, LagSlider }
import ./views/map { LandMap }
import ./views/report { InFlight, MailDown }
import ./views/sketch { SketchPanel }
import ./views/toolbar { Toolbar }

view Page() {
  <div
    class="page dark"
    on.keydown={commands.press_key(event)}
    on.pointerdown={repeats.hear_off_map(event)}
  >
    <header>
      <h1><Icon name={icons.wind}/>"Map the Rising Air"</h1>
      <LevelPicker/>
      <button class="ghost" on.click={commands.run(:help)}>
        <Icon name={icons.circle_question_mark}/><span>"How to play"</span>
      </button>
      <button
        class="ghost icon"
        aria-label="Gauge sound"
        title="Gauge sound"
        aria-pressed={beeper.is_on}
        on.click={beeper.toggle()}
      >
        <Icon name={if beeper.is_on { icons.volume_2 } else { icons.volume_x }}/>
      </button>
    </header>
    <main>
      <div class="stage"><Toolbar/><LandMap/></div>
      <FlightLog/>
      <aside>
        <Instruments/>
        match game.phase {
          :scouting => {
            <LagSlider/>
            <SketchPanel/>
            <LaunchPanel/>
          }
          :mail_in_flight => <InFlight/>
          :mail_down => <MailDown/>
          :over => <Debrief/>
        }
      </aside>
    </main>
    if commands.shows_help { <Help on.close={commands.close_help()}/> }
    <dialog.ConfirmDialog/>
  </div>
}
