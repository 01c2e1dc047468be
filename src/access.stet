// Which team a caller plays for. A team's routes get its key from here, and never from the request.
import error
import server/http { SignedIn }
import server/saved_state { Tx }
import ./calendar { Day }
import ./state { Hunt, State, Team }

// Someone who is on a team, with that team and its hunt as they were when this was checked.
pub check Player { pub hunt_id: Text, pub hunt: Hunt, pub team_id: Text, pub team: Team }

pub fn reader(state: State, caller: SignedIn<Text>, hunt_id: Str) -> Player {
  player(state, caller.id, hunt_id)
}

// The player whom a change is for. If the hunt is running, this saves its day, so that it can't go
// back to before that change. If it isn't, nothing is saved, and `today` gives the refusal.
pub fn writer(edit state: State, tx: Tx, hunt_id: Str) -> Player {
  _ = state.mark_day(hunt_id, tx.now)
  player(state, tx.user_id, hunt_id)
}

fn player(state: State, member_id: Str, hunt_id: Str) -> Player {
  hunt = error.found(state.hunts.get(hunt_id))
  team_id = state.players.get((member_id, hunt_id))
    else fail error.forbidden("You aren't on a team in this hunt.", code: "no_team")
  team = state.teams.get((hunt_id, team_id)) else panic("a player's team exists")
  Player { hunt_id, hunt, team_id, team }
}

// Fails unless the hunt is running.
pub fn Player.today(self, now: Moment) -> Day {
  match @hunt.phase_at(now) {
    :upcoming => fail error.conflict("The hunt hasn't started.", code: "not_started")
    :running(day) => day
    :over => fail error.conflict("The hunt is over.", code: "hunt_over")
  }
}
