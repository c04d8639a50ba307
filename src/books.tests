import ./sample { sample_books }

test "each request in the sample meets the contracts that it should" {
  desk = sample_books().to_desk()
  blockers = desk.requests.map(request => {
    desk.register.blockers(request.asked).map(grant => grant.id).join(" ")
  })

  expect blockers == ["C-11 C-12", "", "C-13", "C-14", "C-15", ""]
}

test "a mistake in a list of exceptions stops the load, and its line is named" {
  cell = each(
    "Europe (except Texas)",
    "France (except France)",
    "Europe (except Narnia)",
    "Europe (except )",
    "Europe (except France",
    "World (except Europe (except France))",
  )
  var books = sample_books()
  books.requests = books.requests.replace("Europe", cell)
  _ = books.to_desk() catch problems {
    expect problems.lines.size == 1 and problems.lines[0].starts_with("requests.csv, line 2: ")
    return
  }

  expect false
}
