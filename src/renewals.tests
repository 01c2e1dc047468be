// Renewing a book that's on the van. The Owls are at Corrin. The only copy of F is at Alderwick,
// two stops away, and the only copy of N is at Corrin.
import tasks
import server/scenarios { day, kill, move_clock, start }
import ./scenes { Game, TestPlayer, log_in, with_hunt }

with scenarios

fn with_owls(scene: fn(Game, TestPlayer, Int, Int)) {
  with_hunt(game => {
    (f, n) = (game.only_copy_at("alderwick"), game.only_copy_at("corrin"))
    scene(game, game.add_team("owls", "corrin"), f, n)
  })
}

// The statuses of reading a page of the book, and its index.
fn reads(player: TestPlayer, book: Int) -> (Int, Int) {
  (player.read_page(book, 1).status(), player.get("/editions/{book}/index").status())
}

test "a book that's renewed on the van arrives as before, and can be read for a week" {
  with_owls((game, owls, f, _) => {
    _ = owls.borrow(f)
    expect owls.loan(f) == "in_transit from alderwick, 6 to 8"
    game.skip_to(2)
    expect owls.renewed(f) == "in_transit from alderwick, 6 to 13"

    for today in 2..=13 {
      game.skip_to(today)
      expect reads(owls, f) == if 6 <= today <= 12 { (200, 200) } else { (403, 403) }
    }

    expect owls.loan(f) is none and owls.requests() == 1
  })
}

test "renewing again adds nothing until the book is in hand" {
  with_owls((game, owls, _, n) => {
    _ = owls.borrow(n)
    expect owls.renewed(n) == "in_transit from corrin, 4 to 11"
    game.skip_to(3)
    expect owls.renewed(n) == "in_transit from corrin, 4 to 11"
    game.skip_to(4)
    expect owls.renewed(n) == "in_hand from corrin, 4 to 11"
    game.skip_to(10)
    expect owls.renewed(n) == "in_hand from corrin, 4 to 17"
  })
}

test "a renewal leaves the team's other loans alone" {
  with_owls((game, owls, f, n) => {
    for book in [f, n] { _ = owls.borrow(book) }
    _ = owls.renewed(n)
    game.skip_to(7)
    expect owls.loan(f) == "in_hand from alderwick, 6 to 8"
    game.skip_to(8)
    expect owls.loan(f) is none and owls.loan(n) == "in_hand from corrin, 4 to 11"
  })
}

test "a team that cancels a renewed loan and asks again starts afresh" {
  with_owls((game, owls, f, _) => {
    _ = owls.borrow(f)
    game.skip_to(2)
    _ = owls.renewed(f)
    game.skip_to(3)
    expect owls.give_back(f).status() == 204 and owls.renew(f).status() == 404
    _ = owls.borrow(f)
    expect owls.loan(f) == "in_transit from alderwick, 8 to 10" and owls.requests() == 2
  })
}

test "a waiting team can renew only once it has been sent a copy" {
  with_owls((game, owls, _, n) => {
    larks = game.add_team("larks", "corrin")
    _ = larks.borrow(n)
    game.skip_to(2)
    expect owls.borrow(n).text_at("status") == "waiting"
    refusal = owls.renew(n)
    expect refusal.status() == 409 and refusal.text_at("error") == "not_in_hand"
    expect larks.renew(n).text_at("error") == "rival_waiting"

    game.skip_to(5)
    _ = larks.give_back(n)
    expect owls.loan(n) == "in_transit from corrin, 8 to 12"
    game.skip_to(6)
    expect owls.renewed(n) == "in_transit from corrin, 8 to 15"
  })
}

test "a book that would arrive after the hunt can be renewed, but not read" {
  with_owls((game, owls, _, n) => {
    game.skip_to(28)
    _ = owls.borrow(n)
    game.skip_to(29)
    expect owls.renewed(n) == "in_transit from corrin, 31 to 38"
    game.skip_to(30)
    expect reads(owls, n) == (403, 403)
    game.skip_to(31)
    expect game.player(log_in("owls")).renew(n).text_at("error") == "hunt_over"
  })
}

test "a rival who asks while a renewed book is on the van is sent it in a week, over a restart" {
  with_owls((game, owls, f, _) => {
    larks = game.add_team("larks", "alderwick")
    _ = owls.borrow(f)
    game.skip_to(2)
    _ = owls.renewed(f)
    game.skip_to(3)
    _ = larks.borrow(f)
    expect owls.loan(f) == "in_transit from alderwick, 6 to 10"

    kill()
    move_clock(day * 6)
    start([])
    expect reads(owls, f) == (200, 200) and larks.loan(f) == "waiting"
    game.skip_to(10)
    expect reads(owls, f) == (403, 403) and owls.loan(f) is none
    expect larks.loan(f) == "in_transit from alderwick, 13 to 17"
  })
}

test "when a renewal and a rival's request come at once, the rival waits just a week" {
  set_time_limit(120s)
  with_owls((game, owls, f, _) => {
    larks = game.add_team("larks", "alderwick")
    _ = owls.borrow(f)
    game.skip_to(3)
    replies = simulate(only: [], () => {
      tasks.map_index(2, at => if at == 0 { owls.renew(f) } else { larks.borrow(f) })
    })

    is_renewed = replies[0].status() == 200
    expect is_renewed or replies[0].text_at("error") == "rival_waiting"
    expect owls.loan(f) == "in_transit from alderwick, 6 to {if is_renewed { 10 } else { 8 }}"

    expect larks.give_back(f).status() == 204
    expect owls.loan(f) == "in_transit from alderwick, 6 to {if is_renewed { 13 } else { 8 }}"
  })
}

// T has copies at Alderwick and Eastholm. On day 1 the Owls borrow and renew the first, and the
// Larks, who are at Corrin too, borrow the second.
fn with_two_copies(scene: fn(Game, TestPlayer, TestPlayer, Int)) {
  with_owls((game, owls, _, _) => {
    (larks, t) = (game.add_team("larks", "corrin"), game.copies_at(["alderwick", "eastholm"]))
    for team in [owls, larks] { _ = team.borrow(t) }
    expect owls.renewed(t) == "in_transit from alderwick, 6 to 13"
    scene(game, owls, larks, t)
  })
}

test "a shortened loan whose copy no rival is sent stays with its team, as it was renewed" {
  with_two_copies((game, owls, larks, t) => {
    expect larks.renewed(t) == "in_transit from eastholm, 6 to 13"
    wrens = game.add_team("wrens", "alderwick")
    _ = wrens.borrow(t)
    game.skip_to(7)
    expect owls.loan(t) == "in_hand from alderwick, 6 to 8"
    expect larks.loan(t) == "in_hand from eastholm, 6 to 8"

    game.skip_to(8)
    expect wrens.loan(t) == "in_transit from alderwick, 11 to 15" and owls.loan(t) is none
    for today in 8..=12 {
      game.skip_to(today)
      expect larks.loan(t) == "in_hand from eastholm, 6 to 13" and reads(larks, t) == (200, 200)
    }

    game.skip_to(13)
    expect reads(larks, t) == (403, 403) and larks.requests() == 1
  })
}

test "a rival is sent the nearest copy that's due, whether or not its loan was shortened" {
  with_two_copies((game, owls, larks, t) => {
    if each(true, false) { _ = larks.renewed(t) }
    crows = game.add_team("crows", "eastholm")
    _ = crows.borrow(t)
    game.skip_to(8)
    expect crows.loan(t) == "in_transit from eastholm, 11 to 15" and larks.loan(t) is none
    expect owls.loan(t) == "in_hand from alderwick, 6 to 13"
  })
}

test "a second rival is sent the other shortened copy on the same day" {
  with_two_copies((game, owls, larks, t) => {
    _ = larks.renewed(t)
    (wrens, crows) = (game.add_team("wrens", "alderwick"), game.add_team("crows", "eastholm"))
    _ = wrens.borrow(t)
    game.skip_to(4)
    _ = crows.borrow(t)
    game.skip_to(8)
    expect wrens.loan(t) == "in_transit from alderwick, 11 to 15"
    expect crows.loan(t) == "in_transit from eastholm, 11 to 15"
    expect owls.loan(t) is none and larks.loan(t) is none
  })
}

// The Larks renew too, and the Wrens ask for T on day 1. This goes on to day 9, by when the Wrens
// have been sent the Owls' copy, and the Larks have kept theirs.
fn with_kept_copy(scene: fn(Game, TestPlayer, Int)) {
  with_two_copies((game, owls, larks, t) => {
    _ = larks.renewed(t)
    wrens = game.add_team("wrens", "alderwick")
    _ = wrens.borrow(t)
    game.skip_to(8)
    expect wrens.loan(t) == "in_transit from alderwick, 11 to 15" and owls.loan(t) is none
    expect larks.loan(t) == "in_hand from eastholm, 6 to 13"
    game.skip_to(9)
    scene(game, larks, t)
  })
}

test "a later rival waits for a copy that was kept until it's due, and stops its renewal" {
  with_kept_copy((game, larks, t) => {
    crows = game.add_team("crows", "eastholm")
    expect crows.borrow(t).int_at("teams_ahead") == 2
    expect larks.loan(t) == "in_hand from eastholm, 6 to 13"
    refusal = larks.renew(t)
    expect refusal.status() == 409 and refusal.text_at("error") == "rival_waiting"

    game.skip_to(12)
    expect crows.loan(t) == "waiting"
    game.skip_to(13)
    expect crows.loan(t) == "in_transit from eastholm, 16 to 20" and larks.loan(t) is none
  })
}

test "a copy that was kept can be renewed again once nobody waits" {
  with_kept_copy((_, larks, t) => { expect larks.renewed(t) == "in_hand from eastholm, 6 to 16" })
}
