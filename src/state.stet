// The stored data. rules.stet has the rules that every change to it follows, and desk.stet says who
// may read what of a catalog. Keep routes out of this module, since it can read all of one.
part desk, rules, secrecy

import error
import unicode
import server/http { Request, Staff }
import server/saved_state { Tx }
import server/store
import ./access { Player }
import ./branches { Branch }
import ./calendar { Day, Phase, Schedule }
import ./catalog { Catalog, Clue, Edition, Link }
import ./invention
import ./librarian { Answer }
import ./listing { Listing }
import ./printing { IndexEntry, Page }
import ./scoring { Finish, Score }
import ./shelf { Move, Shelf }
import ./trail

pub const organizer_role = 1

pub type Name = Text where 1 <= it.size <= 200 and not it.is_blank()

// Control characters and line breaks would reach everyone's screens. Names that were stored earlier
// may have them, so this can't be part of Name.
fn has_no_controls(name: Str) -> Bool {
  name.chars.all(char => Int(char) is not 0x00..=0x1F | 0x7F..=0x9F | 0x2028 | 0x2029)
}

pub type NewName = Name where has_no_controls(it)

pub data Hunt {
  name: Name,
  schedule: Schedule,
  // The latest day that `mark_day` has saved. Saving :over here publishes the solution, so leave
  // that to `State.publish_solution`. To ask whether the last day has passed, use `phase_at`.
  reached: Phase = :upcoming,
}

// If the machine's clock is set back, a hunt waits where it was for the clock to catch up.
pub fn Hunt.phase_at(self, now: Moment) -> Phase {
  claim result == @reached or result == @schedule.phase_at(now)
  claim not result.is_before(@reached) and not result.is_before(@schedule.phase_at(now))

  by_clock = @schedule.phase_at(now)
  if by_clock.is_before(@reached) { @reached } else { by_clock }
}

fn Hunt.is_published(self) -> Bool { @reached is :over }

pub data Team { name: Name, branch: Branch, score: Score = Score() }

pub data Photocopy { arrives: Int }

// The work that a team showed to a librarian.
pub data Enquiry { chain: List<Link> }

pub data TeamIndexes { name: store.Index<(Text, Text)> }

pub TeamIndexes is store.Indexes<(Text, Text), Team> {
  fn add_keys(edit self, key: (Text, Text), team: Team) {
    @name.add_unique((key.0, unicode.name_key(team.name)))
  }
}

pub data PlayerIndexes { team: store.Index<Text> }

pub PlayerIndexes is store.Indexes<(Text, Text), Text> {
  fn add_keys(edit self, _key: (Text, Text), team_id: Text) { @team.add(team_id) }
}

pub type State {
  pub hunts: store.Table<Text, Hunt> = store.Table(),
  // Each is saved whole, so that a later release's inventions can't alter a hunt that has begun.
  catalogs: store.Table<Text, Frozen<Catalog>> = store.Table(),
  // By hunt and team.
  pub teams: store.Table<(Text, Text), Team, store.InMemory, TeamIndexes> = store.Table(),
  // The id of a member's team, by member and hunt.
  pub players: store.Table<(Text, Text), Text, store.InMemory, PlayerIndexes> = store.Table(),
  // By team, edition and page.
  pub photocopies: store.Table<(Text, Int, Int), Photocopy> = store.Table(),
  // By hunt and edition, once a team has asked for it. Read them with `shelf` or `shelves_with`.
  pub shelves: store.Table<(Text, Int), Shelf> = store.Table(),
  // By hunt, team and the day that it asked. The answer arrives the day after, so there's one a
  // day.
  pub enquiries: store.Table<(Text, Text, Int), Enquiry> = store.Table(),
}

pub State is store.Tables

pub const database = saved_state.Database<State>.new()

// Saves the day that a running hunt is on, so that it can't go back to an earlier one. Returns the
// hunt, or fails with 404 if there's none.
pub fn State.mark_day(edit self, hunt_id: Str, now: Moment) -> Hunt {
  // It never publishes a solution, however late it's called.
  claim @hunts.row(hunt_id)?.is_published() == (old @hunts).row(hunt_id)?.is_published()

  var hunt = error.found(@hunts.get(hunt_id))
  if hunt.phase_at(now) is :running(today) {
    hunt.reached = :running(today)
    @hunts.put(hunt_id, hunt)
  }

  hunt
}

// Opens the solution to every member, or fails with 409 until the last day has passed. It takes an
// organizer and not the clock alone, since a wrong clock could reveal the solution in mid-hunt.
pub fn State.publish_solution(edit self, _organizer: Staff<Text>, hunt_id: Str, now: Moment) {
  var hunt = error.found(@hunts.get(hunt_id))
  if hunt.phase_at(now) is not :over {
    fail error.conflict("The hunt isn't over.", code: "not_over")
  }

  hunt.reached = :over
  @hunts.put(hunt_id, hunt)
}

// An edition's shelf as it is today. Fails with 404 if there's no such edition.
pub fn State.shelf(self, hunt_id: Str, edition: Int, today: Day) -> Shelf {
  saved = @shelves.get((hunt_id, edition))
    else Shelf(error.found(@listing(hunt_id).record(edition)).copies)
  saved.on(today)
}

// The editions that a team has on loan or is waiting for today, with their shelves.
pub fn State.shelves_with(self, hunt_id: Str, team_id: Str, today: Day) -> List<(Int, Shelf)> {
  var found = List<(Int, Shelf)>()
  for row in @shelves.all().under(hunt_id) {
    saved = row.value()
    if saved.place_of(team_id) is none { continue }  // Time never adds a team to a line.
    shelf = saved.on(today)
    if shelf.place_of(team_id) is not none { found.push((row.key().1, shelf)) }
  }

  found
}

// A team that has finished has no more use for its books, or for its places in line.
pub fn State.return_all_books(edit self, hunt_id: Str, team_id: Str, today: Day) {
  claim every key: (Text, Int) {
    identical(@shelves.row(key), (old @shelves).row(key))
      or (key.0 == hunt_id
        and (old @shelves).row(key) is some(saved)
        and @shelves.row(key) is some(shelf)
        and shelf.day >= saved.day
        and shelf.place_of(team_id) is none
        and move_leads_to(saved.on(today), team_id, :leave, shelf))
  }

  for key in @shelves.keys_in(:under(hunt_id)) {
    saved = @shelves.get(key) else panic("the key was just listed")
    if saved.place_of(team_id) is none { continue }

    // It's refused if the team's loan has run out since the shelf was saved.
    shelf = saved.on(today).after(team_id, :leave) catch _ { continue }
    @shelves.put(key, shelf)
  }
}

fn State.scores(self, hunt_id: Str) -> List<Score> {
  @teams.all().under(hunt_id).values().map(team => team.score)
}

// Changes a team's score and returns it. Fails with 409 if the change is refused.
fn State.change_score(
  edit self,
  hunt_id: Str,
  team_id: Str,
  change: fn(edit Score) fails scoring.Refusal,
) -> Score {
  var team = @teams.get((hunt_id, team_id)) else panic("a player's team exists")
  change(edit team.score) catch refusal { fail error_for(refusal) }
  @teams.put((hunt_id, team_id), team)
  team.score
}

table error_for(refusal: scoring.Refusal) -> error.Error {
  :already_solved   => error.conflict("Your team has solved this hunt.", code: "already_solved")
  :no_requests_left => error.conflict("Your team has no requests left.", code: "no_requests_left")
}

pub fn State.charge_request(edit self, hunt_id: Str, team_id: Str) {
  _ = @change_score(hunt_id, team_id, score => score.count_request())
}

pub fn State.charge_enquiry(edit self, hunt_id: Str, team_id: Str) {
  _ = @change_score(hunt_id, team_id, score => score.count_enquiry())
}

// Removes a team, and leaves its players on none in that hunt.
pub fn State.remove_team(edit self, hunt_id: Str, team_id: Str) {
  places = @players.all_with_key(it => it.team, team_id).keys()
  for done, place in places {
    invariant @players.rows_with(it => it.team, team_id).size() == places.size - done

    @players.remove(place)
  }

  @teams.remove((hunt_id, team_id))
}

// Takes someone who closed their account off their teams. What they did there stays the team's.
// The library makes this change as that member, so `tx.user_id` is the id that's passed. A proof
// doesn't know that, and the rule which lets a member leave a team speaks of `tx.user_id`.
pub fn State.remove_member(edit self, edit tx: Tx, _member_id: Str) {
  _ = @players.remove_range(:under(tx.user_id))
}
