// How a game is saved, and how the saves of earlier versions of the page are read.
part of game

pub Game is Json {
  is_saved = true

  // An earlier build mustn't read this, since without the marks it would change what was signed.
  version = 3

  fn upgrade(take old: GameV2) -> Game {
    Game {
      number: old.number,
      stage: old.stage,
      draft: old.draft,
      proposals: old.proposals.map(package => Proposal { package, marks: no_marks }),
      settlements: old.settlements,
      is_envoy_back: old.is_envoy_back,
      pages_turned: old.pages_turned,
    }
  }
}

// A game as it was saved before there were marks.
type GameV2 {
  number: Number = 1,
  stage: Stage = :title,
  draft: Contract = Contract.all(:even),
  proposals: List<Contract> = [],
  settlements: List<Settlement> = [],
  is_envoy_back: Bool = false,
  pages_turned: Size = 0,
}
  claim @settlements.size <= 3 and @settlements.is_empty() == (@stage is :title | :talks)
  claim every settled in @settlements { settled.proposals_made <= @proposals.size }
  claim if @is_envoy_back { @stage == :married and @settlements.size < 3 }

pub GameV2 is Json {
  version = 2

  // The anniversaries behind the open page were let stand.
  fn upgrade(take old: GameV1) -> GameV2 {
    pages_turned = pages.last(min(old.pages_turned, 18))
    stood = Settlement { proposals_made: old.proposals.size, is_signed: false }
    var settlements = List<Settlement>()
    if old.stage is :married | :album {
      settlements.push(Settlement { ..stood, is_signed: not old.has_eloped })
      if old.stage == :album or pages_turned > pages.opening(1) { settlements.push(stood) }
      if old.stage == :album or pages_turned > pages.opening(2) { settlements.push(stood) }
    }

    GameV2 {
      number: old.number,
      stage: old.stage,
      draft: old.draft,
      proposals: old.proposals,
      settlements,
      pages_turned,
    }
  }
}

// A game as it was saved before there were anniversaries. Its pages were just the 18 events.
data GameV1 {
  number: Number = 1,
  stage: Stage = :title,
  draft: Contract = Contract.all(:even),
  proposals: List<Contract> = [],
  has_eloped: Bool = false,
  pages_turned: Size = 0,
}

pub GameV1 is Json
