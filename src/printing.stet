// What's printed in a book. Only its passages are stored, and the prose around them is made up
// again, the same way, whenever a page is read.
import json { Json }
import random { Rng }
import ./catalog { Edition, Passage }
import ./chance { pick }
import ./languages { Language }
import ./words

// A translation's page comes with a crib, which is its text in English.
pub data Page is Json { page: Int, text: Text, crib: Text?, footnote: Text? }

pub fn page(edition: Edition, number: Int) -> Page {
  require edition.has_page(number)

  // The footnote that trail.stet follows is the one that a team reads.
  claim result.footnote == edition.passage_on(number)?.footnote.map(it => it.printed())

  seed = i128(edition.work) * 10_000 + edition.imprint.year
  typeset(seed, edition.subject, edition.translation?.language, number, edition.passage_on(number))
}

// This is given only the page's own passage, so it can't give away another.
fn typeset(seed: i128, subject: Str, language: Language?, number: Int, passage: Passage?) -> Page {
  var rng = random.stream(seed, number)
  middle = if passage is some(it) { quote(edit rng, it) } else { sentence(edit rng, subject) }
  english = "{sentence(edit rng, subject)} {middle} {sentence(edit rng, subject)}"
  Page {
    page: number,
    text: (language else :english).translate(english),
    crib: if language is none { none } else { english },
    footnote: passage?.footnote.map(it => it.printed()),
  }
}

pub data IndexEntry is Json { topic: Text, page: Int }

pub fn index(edition: Edition) -> List<IndexEntry> {
  edition.passages
    .map(it => IndexEntry { topic: it.topic, page: it.page })
    .sorted_by(it => it.topic)
}

fn sentence(edit rng: Rng, subject: Str) -> Text {
  (opening, remark) = (pick(edit rng, words.openings), pick(edit rng, words.remarks))
  "{opening} the study of {subject.lower_ascii()} {remark}, {pick(edit rng, words.asides)}."
}

fn quote(edit rng: Rng, passage: Passage) -> Text {
  if passage.footnote is none { return "For my own part, I say this: {passage.wording}" }
  "{pick(edit rng, words.attributions)}: '{passage.wording}'*"
}
