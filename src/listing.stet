// The side of a catalog that every member may see: a record for each edition, and nothing that's
// printed in it.
import json { Json }
import ./branches { Branch }
import ./catalog { Catalog, Link }
import ./languages { Language }

pub type Listing { catalog: Frozen<Catalog> }

pub fn Listing.new(catalog: Frozen<Catalog>) -> Listing { Listing { catalog } }

// The editions' ids run from 0 to just under this.
pub fn Listing.size(self) -> Size { @catalog.editions.size }

pub fn Listing.has_page(self, link: Link) -> Bool { @catalog.has_page(link) }

pub fn Listing.matches(self, id: Int, words: [Str]) -> Bool {
  @catalog.editions.get(id) is some(edition) and edition.matches(words)
}

pub data Record is Json {
  id: Int,
  author: Text,
  title: Text,
  place: Text,
  year: Int,
  language: Language,
  translator: Text?,
  original_title: Text?,
  pages: Int,
  copies: List<Branch>,
}

pub fn Listing.record(self, id: Int) -> Record? {
  edition = try @catalog.editions.get(id)
  Record {
    id,
    author: edition.author.full_name(),
    title: edition.title,
    place: edition.imprint.place,
    year: edition.imprint.year,
    language: edition.language(),
    translator: edition.translation.map(it => it.translator.full_name()),
    original_title: edition.translation?.original_title,
    pages: edition.page_count,
    copies: edition.copies,
  }
}
