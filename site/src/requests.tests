import ./names { classics }

fn asked_after(last_met: Str) -> Text {
  requests_after(list_of(last_met)).map(request => request.digits()).join(" ")
}

test asked_after {
  ""                      => "423 534 645 756 86 97"
  "423"                   => "42 534 645 756 86 97"
  "423 534 645 756 86 97" => "42 53 64 75 975 97"
  "42 53 64 75 975 97"    => "423 53444 753 864 86 97"
  "864 753 53444"         => "423 642 645 756 86 97"
  "642 3"                 => "423 534 645 756 86 97"
}

test "each list is for one number of marbles, and the book can teach all of it" {
  for at, list in lists {
    expect list.all(request => request.marbles() == at + 3 and classics.has(request))
  }
}
