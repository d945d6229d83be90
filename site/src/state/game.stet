// The round that's being played, and as much of it as the player has been shown.
import ../rules/air { Column }
import ../rules/flight { Glider }
import ../rules/journal { Journal, Move }
import ../rules/logbook { latest_log, watched_logs }
import ../rules/point { Point }
import ../rules/round { Trail }
import ./playback

const scout_ticks_a_second = 16.0
const mail_ticks_a_second = 22.0

// The round knows how a launch ends at once, but the page mustn't tell until it has been watched.
pub type Phase = scouting | mail_in_flight | mail_down | over

pub var round = Journal {}.replay()
pub var moves = List<Move>()

// Only the moves are saved, so they have to give back exactly the round that's in play.
tested claim @round
  == Journal { level: @briefing.level, number: @briefing.number, moves: @moves }.replay()

// The glider that's on the map and the instruments, whichever log is being read back.
pub var glider = Glider.scout

pub live briefing = @round.briefing()
pub live phase = phase_of(@glider, playback.is_playing, @round.outcome == :open)

pub live current_log = latest_log(@round, @glider)
pub live logs = watched_logs(@round, @current_log, playback.ticks_shown)
pub live trails = @logs[@current_log].trails
pub live current_trail = @trails[@trails.size - 1]
pub live current_fix = @current_trail.fixes[@current_trail.fixes.size - 1]

table phase_of(flying: Glider, is_playing: Bool, is_open: Bool) -> Phase {
  :mail  | true | _     => :mail_in_flight
  _      | _    | false => :over
  :mail  | _    | _     => :mail_down
  :scout | _    | _     => :scouting
}

pub fn start(journal: Journal) {
  playback.skip_to_end()
  @round = journal.replay()
  @moves = journal.moves
  @glider = if @round.outcome != :open and @round.launch_count() > 0 { :mail } else { :scout }
}

// Returns false if the line is too short, or no leg is left.
pub fn fly_leg(line: [Point]) -> Bool {
  first_tick = if @round.scout().height == 0 { 0 } else { scout_ticks() }
  if not @round.fly_leg(line) { return false }
  @moves.push(:leg(line.list()))
  playback.play(first_tick, scout_ticks(), scout_ticks_a_second)
  true
}

fn scout_ticks() -> Int { ticks_in(@round.scout_trails().last()) }

fn ticks_in(trail: Trail?) -> Int { (trail?.fixes.size else 1) - 1 }

// Returns false if the sketch isn't ready, or the mail is already on its way.
pub fn launch(columns: [Column]) -> Bool {
  if @phase != :scouting or not @round.launch(columns) { return false }
  @moves.push(:launch(columns.list()))
  @glider = :mail
  playback.play(0, ticks_in(@round.mail_trails().last()), mail_ticks_a_second)
  true
}

pub fn return_to_scout() {
  if @phase == :mail_down { @glider = :scout }
}

pub fn give_up() {
  playback.skip_to_end()
  @round.give_up()
  @moves.push(:give_up)
}
