// What's printed in a book. Only its passages are stored, and the prose around them is made up
// again, the same way, whenever a page is read.
import json { Json }
import random { Rng }
import ./catalog { Edition, Passage }
import ./words

// A translation's page comes with a crib, which is its text in English.
pub data Page is Json { page: Int, text: Text, crib: Text?, footnote: Text? }

pub fn page(edition: Edition, number: Int) -> Page {
  require edition.has_page(number)

  var rng = random.stream(i128(edition.work) * 10_000 + edition.imprint.year, number)
  passage = edition.passage_on(number)
  middle = if passage is some(it) { quote(edit rng, it) } else { sentence(edit rng, edition) }
  english = "{sentence(edit rng, edition)} {middle} {sentence(edit rng, edition)}"
  Page {
    page: number,
    text: edition.language().translate(english),
    crib: if edition.translation is none { none } else { english },
    footnote: passage?.footnote.map(it => it.printed()),
  }
}

pub data IndexEntry is Json { topic: Text, page: Int }

pub fn index(edition: Edition) -> List<IndexEntry> {
  edition.passages
    .map(it => IndexEntry { topic: it.topic, page: it.page })
    .sorted_by(it => it.topic)
}

fn one_of(edit rng: Rng, phrases: [Text]) -> Text { phrases[rng.below(phrases.size)] }

fn sentence(edit rng: Rng, edition: Edition) -> Text {
  (opening, remark) = (one_of(edit rng, words.openings), one_of(edit rng, words.remarks))
  "{opening} the study of {edition.subject.lower_ascii()} {remark}, {one_of(edit rng, words.asides)}."
}

fn quote(edit rng: Rng, passage: Passage) -> Text {
  if passage.footnote is none { return "For my own part, I say this: {passage.wording}" }
  "{one_of(edit rng, words.attributions)}: '{passage.wording}'*"
}
