// What a broker or an insurer is told when a round isn't taking quotes.
import calls
import ../share/placement { Stage }

// A round, as the person who is being told knows it. An insurer only knows its place among their
// own rounds, since its number would tell them of anyone else's.
pub type KnownRound = to_broker(number: Int) | to_insurer(own_round: Int)

// What's over for someone when this round is canceled. An insurer's first may be a further round,
// so their words have to be true either way.
pub table what_ends(known_as: KnownRound) -> Str {
  :to_broker(0)  => "placement"
  :to_insurer(0) => "request for quotes"
  else           => "round"
}

pub fn check_taking_quotes(stage: Stage, known_as: KnownRound, now: Moment) {
  if stage is :draft { fail calls.invalid("This placement hasn't been opened yet.") }
  if stage is :canceled(_) {
    fail calls.invalid("This {what_ends(known_as)} has been canceled.")
  }

  if not stage.is_taking_quotes(now) { fail calls.invalid("Quoting has closed.") }
}
