// Invents a hunt's catalog from a seed.
import random { Rng }
import ./branches { Branch }
import ./catalog { Author, Catalog, Clue, Edition, Imprint, Link, Passage, Translation }
import ./chance { pick }
import ./footnotes { Damage }
import ./languages { Language }
import ./trail
import ./words

// Every edition of a work is printed within that work's era.
const era_count = 7
const first_year = 1690
const era_years = 40
const works_per_author = 2
const max_editions = 4
const topics_per_work = 3

// How many works each era has. A real hunt is full size. The tests that set up thousands of hunts
// use a smaller one, which has the same kinds of book and chain.
pub type Scale = Int where 1 <= it <= 16

pub const full_size: Scale = 16

// Every chain has these in some order, one for each era but the first, so hunts are equally hard.
const chain_damage: List<Damage> = [
  :intact,
  :author_misspelled,
  :title_lost,
  :imprint_lost,
  :page_smudged,
  :page_smudged,
]

// No draw is known to fail its checks. This many in a row would mean that none can pass.
const max_draws = 20

pub fn invent(seed: i128, works_per_era: Scale = full_size) -> Frozen<Catalog> {
  claim trail.is_solvable(result) and trail.references_are_exclusive(result)

  var rng = random.new(seed)
  first_playable(() => draw(edit rng, works_per_era))
}

fn first_playable(next_draw: fn() -> Catalog) -> Frozen<Catalog> {
  for _ in 0..max_draws {
    catalog = Frozen.of(next_draw())
    if trail.is_solvable(catalog) and trail.references_are_exclusive(catalog) { return catalog }
  }

  panic("no invented hunt can be played")
}

fn draw(edit rng: Rng, works_per_era: Scale) -> Catalog {
  var editions = invent_editions(edit rng, works_per_era)

  // Every topic gets a trail of the same kind, so that the hunt's own doesn't stand out.
  var trails = List<(Clue, List<Link>)>()
  for topics in rng.sample(words.topics, topics_per_work * works_per_era).chunks(works_per_era) {
    eras = List.filled_by(era_count, era => shuffled_works(edit rng, era, works_per_era))
    for at, topic in topics {
      trails.push(lay_trail(edit rng, edit editions, topic, eras.map(works => works[at])))
    }
  }

  (clue, chain) = pick(edit rng, trails)
  Catalog { editions, clue, chain }
}

// Every way to pair one of the starts with one of the ends, in a random order.
fn shuffled_pairs(edit rng: Rng, starts: [Text], ends: [Text]) -> List<(Text, Text)> {
  var pairs = starts.flat_map(start => ends.map(end => (start, end)))
  rng.shuffle(edit pairs)
  pairs
}

fn invent_editions(edit rng: Rng, works_per_era: Scale) -> List<Edition> {
  work_count = era_count * works_per_era
  titles = shuffled_pairs(edit rng, words.title_forms, words.title_subjects)
  people = shuffled_pairs(edit rng, words.surname_starts, words.surname_ends)
    .map(((start, end)) => Author {
      given_name: pick(edit rng, words.given_names),
      surname: start + end,
    })

  translators = people[work_count.ceil_div(works_per_author)..]

  var editions = List<Edition>()
  for work in 0..work_count {
    author = people[work / works_per_author]
    (form, subject) = titles[work]
    title = "{form} {subject}"
    for number, imprint in invent_imprints(edit rng, work / works_per_era) {
      page_count = rng.between(120, 480)
      copies = rng.sample(Branch.all, pick(edit rng, [1, 1, 2, 2, 3]))
      var edition = Edition { work, author, title, subject, imprint, page_count, copies }
      if number > 0 and rng.chance(0.4) {
        language = pick(edit rng, Language.all.filter(it => it != :english))
        translator = pick(edit rng, translators)
        edition.translation = Translation { language, translator, original_title: title }
        edition.title = language.translate(title)
      }

      editions.push(edition)
    }
  }

  // The sort is stable, so each work's editions stay in order of their years.
  editions.sorted_by(edition => (edition.author.surname, edition.original_title()))
}

// Where and when one work was printed, oldest first, and never twice in a year.
fn invent_imprints(edit rng: Rng, era: Int) -> List<Imprint> {
  years = List.filled_by(era_years, year => first_year + era * era_years + year)
  printed = rng.sample(years, rng.between(2, max_editions)).sorted()
  printed.map(year => Imprint { place: pick(edit rng, words.places), year })
}

fn shuffled_works(edit rng: Rng, era: Int, works_per_era: Scale) -> List<Int> {
  rng.sample(List.filled_by(works_per_era, at => era * works_per_era + at), works_per_era)
}

// Prints a quotation in every edition of these works, oldest first. Each work cites one edition of
// the work before it, and misquotes it a little. Returns the trail's clue and its chain.
fn lay_trail(
  edit rng: Rng,
  edit editions: List<Edition>,
  topic: Str,
  works: [Int],
) -> (Clue, List<Link>) {
  damages = rng.sample(chain_damage, chain_damage.size)
  var saying = Saying.new(edit rng), links = List<Link>()
  for era, work in works {
    ids = ids_of(editions, work)
    cited = if era == 0 { ids[0] } else { pick(edit rng, ids) }
    source = links.last()
    for id in ids {
      page = unused_page(edit rng, editions, ids, id)
      footnote = source.map(link => {
        damage = if id == cited { damages[era - 1] } else { pick(edit rng, Damage.all) }
        footnotes.cite(editions[link.edition], link.page, damage)
      })

      // An edition that's off the chain may drop its footnote, and so look like the source.
      is_dropped = id != cited and rng.chance(0.3)
      wording = saying.about(topic)
      editions[id].passages.push(Passage {
        page,
        topic,
        wording,
        footnote: if is_dropped { none } else { footnote },
      })

      if id == cited { links.push(Link { edition: id, page }) }
    }

    saying.misquote(edit rng)
  }

  chain = links.reversed()
  footnote = footnotes.cite(editions[chain[0].edition], chain[0].page, :intact)
  (Clue { topic, wording: saying.about(topic), footnote }, chain)
}

fn ids_of(editions: [Edition], work: Int) -> List<Int> {
  var ids = List<Int>()
  for id, edition in editions {
    if edition.work == work { ids.push(id) }
  }

  ids
}

// A page of one edition where none of its work's editions has a passage yet. It has at least two
// digits, so that one is left if it's smudged.
fn unused_page(edit rng: Rng, editions: [Edition], work_ids: [Int], id: Int) -> Int {
  loop {
    page = rng.between(10, editions[id].page_count)
    if work_ids.all(other => editions[other].passage_on(page) is none) { return page }
  }
}

data Saying { epithet: Text, role: Text, owner: Text }

fn Saying.new(edit rng: Rng) -> Saying {
  Saying {
    epithet: pick(edit rng, words.epithets),
    role: pick(edit rng, words.roles),
    owner: pick(edit rng, words.owners),
  }
}

fn Saying.misquote(edit self, edit rng: Rng) {
  match rng.below(3) {
    0 => @epithet = pick(edit rng, words.epithets)
    1 => @role = pick(edit rng, words.roles)
    else => @owner = pick(edit rng, words.owners)
  }
}

fn Saying.about(self, topic: Str) -> Text { "{topic} is the {@epithet} {@role} of {@owner}." }
