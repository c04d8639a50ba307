import ./sample { sample_books }

test "each request in the sample meets the contracts that it should" {
  desk = sample_books().to_desk()
  blockers = desk.requests.map(request => {
    desk.register.blockers(request.asked).map(grant => grant.id).join(" ")
  })

  expect blockers == ["C-11 C-12", "", "C-13", "C-14", "C-15", ""]
}
