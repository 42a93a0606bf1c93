// The order in which a marriage is read. Each age has an opening page, which is the wedding or an
// anniversary, and then a page for each of its episodes. Pages are numbered from the wedding's 0.
import ./almanac { Age }
import ./marriage { Episode, Marriage }

const episodes_in_an_age = 6
const pages_in_an_age = episodes_in_an_age + 1

pub type Page = wedding | anniversary(Age) | episode(Episode)

pub fn at(life: Marriage, page_number: Size) -> Page {
  if page_number == 0 { return :wedding }
  if page_number % pages_in_an_age == 0 { return :anniversary(page_number / pages_in_an_age) }
  :episode(life.episodes[episodes_by(page_number) - 1])
}

// The number of the page that opens an age.
pub fn opening(age: Int) -> Int { age * pages_in_an_age }

// How many episodes have been told, once this page has been read.
pub fn episodes_by(page_number: Size) -> Size { page_number - page_number / pages_in_an_age }

// The number of the page with the last of so many episodes. No anniversary follows an undocking.
pub fn last(episodes: Size) -> Size { episodes + (episodes - 1) / episodes_in_an_age }

expect [0, 6, 7, 12, 13, 18].map(episodes => last(episodes)) == [0, 6, 8, 13, 15, 20]
expect [0, 6, 7, 8, 14, 20].map(page_number => episodes_by(page_number)) == [0, 6, 6, 7, 12, 18]
