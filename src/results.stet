// The routes by which a team submits its chain, and everyone sees how the hunt came out.
import error
import json { Json }
import server/http { Request, Response, SignedIn, Staff }
import server/verbs { Verbs }
import ./access
import ./catalog { Link }
import ./scoring { Entry }
import ./state { database, State }

pub fn add_routes(edit router: http.Router<Text>) {
  router.write("POST /hunts/:hunt/submissions", submit)
  router.read("GET /hunts/:hunt/standings", show_standings)
  router.write("POST /hunts/:hunt/solution", publish_solution)
  router.read("GET /hunts/:hunt/solution", show_solution)
}

type Chain = List<Link> where 1 <= it.size <= 100
data Submission is Json { chain: Chain }

// This doesn't say which link is wrong.
data Verdict is Json { correct: Bool, points: Int? }

fn submit(caller: SignedIn<Text>, request: Request, hunt: Str, submission: Submission) -> Response {
  database.write(request, caller, (state, tx) => {
    player = access.writer(edit state, tx, hunt)
    score = state.judge(player, submission.chain, tx.now)
    correct = score.finish is not none
    if correct {
      state.return_all_books(hunt, player.team_id, player.today(tx.now))
    }

    http.json_of(200, Verdict { correct, points: score.points() })
  })
}

data Standing is Json {
  rank: Int?,
  team: Text,
  points: Int?,
  solved_on_day: Int?,
  requests: Int,
  wrong_chains: Int,
  enquiries: Int,
  links: Int?,
}

data Standings is Json { standings: List<Standing> }

// Each team's name and entry, which has its links once the solution is published.
fn named_entries(state: State, hunt_id: Str) -> List<(Text, Entry)> {
  if state.published_progress(hunt_id) is some(progress) {
    return progress.map(it => (it.team.name, Entry { score: it.team.score, links: it.links }))
  }

  teams = state.teams.all().under(hunt_id).values()
  teams.map(team => (team.name, Entry { score: team.score, links: none }))
}

fn show_standings(_: SignedIn<Text>, request: Request, hunt: Str) -> Standings {
  database.read(request, state => {
    _ = error.found(state.hunts.get(hunt))
    named = named_entries(state, hunt)
    entries = named.map(((_, entry)) => entry)
    standings = named.map(((team, entry)) => {
      score = entry.score
      Standing {
        rank: entry.rank(entries),
        team,
        points: score.points(),
        solved_on_day: score.finish?.day,
        requests: score.requests,
        wrong_chains: score.wrong_chains,
        enquiries: score.enquiries,
        links: entry.links,
      }
    })

    Standings { standings: standings.sorted_by(it => (it.rank else Int.max_value(), it.team)) }
  })
}

fn publish_solution(organizer: Staff<Text>, request: Request, hunt: Str) -> Response {
  database.write(request, organizer, (state, tx) => {
    state.publish_solution(organizer, hunt, tx.now)
    http.empty(204)
  })
}

data SolutionLink is Json { edition: Int, page: Int, citation: Text, quotation: Text }
data Solution is Json { chain: List<SolutionLink> }

fn show_solution(_: SignedIn<Text>, request: Request, hunt: Str) -> Solution {
  database.read(request, state => {
    catalog = state.published_catalog(hunt)
    chain = catalog.chain.map(link => {
      edition = catalog.editions[link.edition]
      passage = edition.passage_on(link.page) else panic("a chain's link has its passage")
      citation = catalog.citation(link)
      SolutionLink { edition: link.edition, page: link.page, citation, quotation: passage.wording }
    })

    Solution { chain }
  })
}
