const spotless = Review {
  decisions: 15,
  upheld: 15,
  resting_on_trivia: 0,
  changes: [],
  in_the_red: [],
}

fn headline_for(upheld: Int, resting_on_trivia: Int) -> Text {
  headline(Review { ..spotless, upheld, resting_on_trivia })
}

test headline_for {
  15, 0 => "It’s as if you’d never left"
  15, 1 => "No complaints, but don’t ask her why"
  14, 0 => "She very nearly has the measure of you"
  12, 9 => "She very nearly has the measure of you"
  11, 0 => "She did just what she thinks you taught her"
}

test "her news is of just the accounts that are in the red" (accounts: Set<Account>) {
  news =
    state_of_affairs(Review { ..spotless, in_the_red: Account.all.filter(it => accounts.has(it)) })
  expect news.contains("nothing is in the red") == accounts.is_empty()
  for account in Account.all {
    expect news.lower_ascii().contains(account.label.lower_ascii()) == accounts.has(account)
  }
}
