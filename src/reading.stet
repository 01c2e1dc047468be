// The routes by which a team reads its clue, and what the vans have brought.
import json { Json }
import server/http { Request, SignedIn }
import server/verbs { Verbs }
import ./access
import ./catalog { Link }
import ./printing { IndexEntry, Page }
import ./state { database }

pub fn add_routes(edit router: http.Router<Text>) {
  router.read("GET /hunts/:hunt/clue", show_clue)
  router.read("GET /hunts/:hunt/editions/:edition/pages/:page", show_page)
  router.read("GET /hunts/:hunt/editions/:edition/index", show_index)
}

data ClueView is Json { quotation: Text, footnote: Text }

fn show_clue(caller: SignedIn<Text>, request: Request, hunt: Str) -> ClueView {
  now = Clock.now()
  database.read(request, state => {
    clue = state.read_clue(access.reader(state, caller, hunt), now)
    ClueView { quotation: clue.wording, footnote: clue.footnote.printed() }
  })
}

fn show_page(caller: SignedIn<Text>, request: Request, hunt: Str, edition: Int, page: Int) -> Page {
  now = Clock.now()
  database.read(request, state => {
    state.read_page(access.reader(state, caller, hunt), Link { edition, page }, now)
  })
}

data Index is Json { entries: List<IndexEntry> }

fn show_index(caller: SignedIn<Text>, request: Request, hunt: Str, edition: Int) -> Index {
  now = Clock.now()
  database.read(request, state => {
    Index { entries: state.read_index(access.reader(state, caller, hunt), edition, now) }
  })
}
