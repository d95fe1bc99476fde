// What the server sends a broker of one placement.
import json { Json }
import ./layers { Layers }
import ./placement { Risk, Stage }
import ./rounds { Round }

// A placement as its broker sees it. A decision passes this back in place of an id, and is refused
// if the screen was out of date.
pub data Overview {
  key id: Text,
  risk: Risk,
  layers: Layers,
  rounds: List<Round>,  // in order, and never empty
  latest_invitees: List<Invitee>,
  stage: Stage,
}

// A page that was open before a deploy knows the field by this name.
pub Overview is Json { latest_invitees as "panel" }

// `quoted` has the positions of the layers that they've quoted on. The page names them by
// `Insurer.label`, and `name` is here so that a decision is refused if it has changed.
pub data Invitee { key id: Text, name: Text, quoted: List<Int> }

pub fn Overview.first_round(self) -> read Round { @rounds[0] }

pub fn Overview.latest(self) -> read Round { @rounds[@latest_number()] }

pub fn Overview.latest_number(self) -> Int { @rounds.size - 1 }

// The number that a further round would have.
pub fn Overview.next_number(self) -> Int { @rounds.size }
