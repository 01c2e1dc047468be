// Invents a hunt's catalog from a seed.
import random { Rng }
import ./branches { Branch }
import ./catalog { Author, Catalog, Edition, Imprint, Translation }
import ./languages { Language }
import ./words

// Every edition of a work is printed within that work's era.
const era_count = 7
const first_year = 1690
const era_years = 40
const works_per_era = 16
const works_per_author = 2
const max_editions = 4

pub fn invent(seed: i128) -> Catalog {
  var rng = random.new(seed)
  Catalog { editions: invent_editions(edit rng) }
}

fn pick<T: Copy>(edit rng: Rng, items: [T]) -> T { items[rng.below(items.size)] }

// Every way to join one of the starts to one of the ends, in a random order.
fn shuffled_pairs(edit rng: Rng, starts: [Text], separator: Str, ends: [Text]) -> List<Text> {
  var pairs = starts.flat_map(start => ends.map(end => "{start}{separator}{end}"))
  rng.shuffle(edit pairs)
  pairs
}

fn invent_editions(edit rng: Rng) -> List<Edition> {
  work_count = era_count * works_per_era
  titles = shuffled_pairs(edit rng, words.title_forms, " ", words.title_subjects)
  people = shuffled_pairs(edit rng, words.surname_starts, "", words.surname_ends)
    .map(surname => Author { given_name: pick(edit rng, words.given_names), surname })
  translators = people[work_count / works_per_author..]

  var editions = List<Edition>()
  for work in 0..work_count {
    author = people[work / works_per_author]
    for number, imprint in invent_imprints(edit rng, work / works_per_era) {
      page_count = rng.between(120, 480)
      copies = rng.sample(Branch.all, pick(edit rng, [1, 1, 2, 2, 3]))
      var edition = Edition { work, author, title: titles[work], imprint, page_count, copies }
      if number > 0 and rng.chance(0.4) {
        language = pick(edit rng, Language.all.filter(it => it != :english))
        translator = pick(edit rng, translators)
        edition.translation = Translation { language, translator, original_title: titles[work] }
        edition.title = language.translate(titles[work])
      }

      editions.push(edition)
    }
  }

  // The sort is stable, so each work's editions stay in order of their years.
  editions.sorted_by(edition => (edition.author.surname, edition.original_title()))
}

// Where and when one work was printed, oldest first, and never twice in a year.
fn invent_imprints(edit rng: Rng, era: Int) -> List<Imprint> {
  years = List.filled_by(era_years, year => first_year + era * era_years + year)
  printed = rng.sample(years, rng.between(2, max_editions)).sorted()
  printed.map(year => Imprint { place: pick(edit rng, words.places), year })
}
