import ./almanac { all_ages }

const halves = Contract.all(:even)
const fudged = halves.amended(:rain, :vague).amended(:helm, :vague)

test "a version is in force from its own age until the next is signed" {
  versions = Versions { signed: [halves, none, fudged] }
  expect all_ages.map(age => versions.terms(age)) == [halves, halves, fudged]
}

test "an article names the codicil that last changed it, even back to what it was" {
  versions = Versions { signed: [halves, fudged, fudged.amended(:rain, :even)] }
  expect all_ages.map(age => versions.codicil_on(:rain, age)) == [none, 1, 2]
  expect all_ages.map(age => versions.codicil_on(:helm, age)) == [none, 1, 1]
  expect all_ages.all(age => versions.codicil_on(:shadow, age) is none)
}

test "the first contract after an elopement isn't a codicil, but the next version is" {
  versions = Versions { signed: [none, halves, fudged] }
  expect versions.in_force(0) is none and versions.terms(0) == Contract.all(:missing)
  expect all_ages.map(age => versions.codicil_on(:rain, age)) == [none, none, 2]
}
