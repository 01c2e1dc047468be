const answer = [Link { edition: 4, page: 20 }, Link { edition: 9, page: 31 }]

fn finish_on(day: Day, second: Int = 0) -> Finish {
  Finish { day, at: Moment.from_seconds(second) }
}

test "only the whole chain, in order and in its own editions, is right" {
  var score = Score {}
  wrong: List<List<Link>> = [
    [answer[0]],
    answer.reversed(),
    [answer[0], answer[1], answer[1]],
    [answer[0], Link { edition: 10, page: 31 }],
    [answer[0], Link { edition: 9, page: 32 }],
  ]

  for chain in wrong { score.judge(chain, answer, finish_on(3)) }
  expect score.points() is none
  score.count_request()
  score.judge(answer, answer, finish_on(14))
  expect score.points() == 14 * 3 + 1 + 5 * 10
  expect score.judge(answer, answer, finish_on(15)) fails :already_solved
  expect score.count_request() fails :already_solved
}

test "a team can make 2,000 requests" {
  var score = Score { requests: 1_999 }
  score.count_request()
  expect score.count_request() fails :no_requests_left
}

test "fewer points win, then an earlier finish, and any finish beats none" {
  thrifty = Score { requests: 9, finish: finish_on(18, 500) }
  hasty = Score { requests: 30, finish: finish_on(15, 100) }
  as_thrifty = Score { requests: 9, finish: finish_on(18, 501) }
  expect thrifty.is_ahead_of(hasty) and not hasty.is_ahead_of(thrifty)
  expect thrifty.is_ahead_of(as_thrifty) and not thrifty.is_ahead_of(thrifty)
  expect hasty.is_ahead_of(Score {}) and not Score {}.is_ahead_of(Score {})
}

test "a team with every link is behind any finisher, and a wrong chain counts against it" {
  entries = [
    Entry { score: Score { requests: 2_000, finish: finish_on(30) }, links: 7 },
    Entry { score: Score { requests: 9, enquiries: 1 }, links: 7 },
    Entry { score: Score { requests: 7, wrong_chains: 1 }, links: 7 },
    Entry { score: Score { requests: 18 }, links: 7 },
    Entry { score: Score { requests: 1 }, links: 1 },
    Entry { score: Score {}, links: 0 },
  ]

  expect entries.map(entry => entry.rank(entries)) == [1, 2, 2, 4, 5, none]
}
