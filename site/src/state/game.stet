// The round that's being played.
import ../rules/landscape { deal }
import ../rules/round { Round }

pub var round = Round(deal(:first, 1))

pub live briefing = @round.briefing()
