import ./contract { Contract }
import ./storms

fn drought_under(term: Term) -> Dispute {
  signed = Contract.all(:even).amended(:rain, term)
  Dispute(
    Versions.unamended(signed),
    Event { year: 5, incident: storms.all[4], force: 2 },
    :larkmoor,
  )
}

test "a plain clause is quoted and enforced" {
  dispute = drought_under(:brume)
  expect dispute.citation
    == "Of every ten barrels of rain, Brume shall draw eight and Larkmoor two."
  expect dispute.readings is none
  expect dispute.outcome().starts_with("Brume draws eight")
}

test "a vague clause is quoted and read in two ways" {
  dispute = drought_under(:vague)
  expect dispute.citation == "The rain shall be shared as need and affection may suggest."
  expect dispute.readings?.larkmoor == "Ours is the need, so theirs should be the affection."
  expect dispute.outcome().starts_with("Larkmoor draws eight")
}

test "a missing clause leaves nothing to quote, and other things to argue" {
  dispute = drought_under(:missing)
  expect dispute.citation is none
  expect dispute.readings?.brume == "Rain belongs to whoever saw the cloud first."
}
