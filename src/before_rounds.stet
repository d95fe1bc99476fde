// How rows were saved before there were rounds. They're converted as they're read.
import server/store
import ../share/layers { Layers }
import ../share/placement { Risk, Stage }

pub data PlacementV1 {
  broker_id: Text,
  risk: Risk,
  layers: Layers = [],
  panel: List<Text> = [],
  stage: Stage = :draft,
}

pub PlacementV1 is store.Row

// A quote's key had no round in it.
pub fn in_first_round(old: (Text, Int, Text)) -> (Text, Int, Int, Text)? {
  (old.0, 0, old.1, old.2)
}
