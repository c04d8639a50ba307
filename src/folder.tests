// What the tests in tests/ need to know of the folder "house", without loading it.

pub fn books_on_disk() -> Books { read_books("house") }

// Whether the files show a mistake by themselves, such as an overlap, or a summary that names a
// region which isn't listed.
pub fn has_mistakes() -> Bool {
  desk = read_books("house").to_desk() catch _ { return true }
  not overpromises.of_terms(desk, read_summaries("house")).is_empty()
}

// Returns the desk without the register, unless an exception is no longer inside its region.
pub fn undecided_desk() -> Desk? {
  Books { ..read_books("house"), register: none }.to_desk() catch _ { return none }
}
