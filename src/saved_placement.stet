// A placement and its rounds, as the server saves them.
import server/store
import ../share/layers { Layers }
import ../share/placement { Risk, Stage }
import ../share/rounds { Lot, Round }
import ./before_rounds { PlacementV1 }

// One tower that a broker is trying to fill. The `earlier` rounds are over, and are in order.
pub data Placement {
  broker_id: Text,
  risk: Risk,
  layers: Layers = [],
  earlier: List<Round> = [],
  latest: Round = Round {},
}

pub Placement is store.Row {
  version = 2

  fn upgrade(take old: PlacementV1) -> Placement {
    latest = Round {
      lots: old.layers.map(_ => some(Lot {})),
      panel_ids: old.panel,
      stage: old.stage,
    }

    Placement { broker_id: old.broker_id, risk: old.risk, layers: old.layers, latest }
  }
}

pub fn Placement.rounds(self) -> List<Round> { @earlier + [@latest] }

pub fn Placement.latest_number(self) -> Int { @earlier.size }

pub fn Placement.numbers(self) -> List<Int> { List.filled_by(@earlier.size + 1, number => number) }

pub fn Placement.round(self, number: Int) -> read Round? {
  if number == @earlier.size { @latest } else { @earlier.get(number) }
}

// The numbers of the rounds that an insurer has been invited to.
pub fn Placement.rounds_of(self, insurer_id: Str) -> List<Int> {
  claim identical(result, invited_rounds(self, insurer_id))

  @numbers().filter(number => @round(number) is some(round) and round.has_invited(insurer_id))
}

pub spec fn invited_rounds(placement: Placement, insurer_id: Str) -> [Int] {
  opaque

  claim every number: Int {
    result.has(number) == (placement.round(number) is some(round) and round.has_invited(insurer_id))
  }

  claim every j in 0..result.size {
    every i in 0..j { result[i] < result[j] }
  }

  range_list(0, placement.earlier.size + 1).filter(number => {
    placement.round(number) is some(round) and round.has_invited(insurer_id)
  })
}

pub fn Placement.first_round(self) -> read Round {
  if @earlier.is_empty() { @latest } else { @earlier[0] }
}

pub fn Placement.with_stage(self, stage: Stage) -> Placement {
  Placement { ..self, latest: Round { ..@latest, stage } }
}

// Whether its first round has closed, and so it has a tower.
pub fn Placement.has_closed(self) -> Bool { @first_round().stage is :closed(_) }

// Everyone on each round's panel, so an insurer may come up more than once.
pub fn Placement.all_panel_ids(self) -> List<Text> {
  claim every id: Text { result.has(id) == lists(self, id) }

  @earlier.flat_map(round => round.panel_ids) + @latest.panel_ids
}

pub spec fn lists(placement: Placement, insurer_id: Str) -> Bool {
  placement.latest.panel_ids.has(insurer_id)
    or any round in placement.earlier { round.panel_ids.has(insurer_id) }
}
