// The route by which an organizer sees who's stuck.
import json { Json }
import server/http { Request, Staff }
import server/verbs { Verbs }
import ./state { database, ProgressStatus }

pub fn add_routes(edit router: http.Router<Text>) { router.read("GET /hunts/:hunt/progress", show) }

// This never names an edition or a page.
data TeamProgress is Json { team: Text, links: Int, status: ProgressStatus }
data ProgressList is Json { teams: List<TeamProgress> }

fn show(organizer: Staff<Text>, request: Request, hunt: Str) -> ProgressList {
  now = Clock.now()
  database.read(request, state => {
    teams = state.read_progress(organizer, hunt, now)
      .map(it => TeamProgress { team: it.team.name, links: it.links, status: it.status })
    ProgressList { teams: teams.sorted_by(it => (it.links, it.team)) }
  })
}
