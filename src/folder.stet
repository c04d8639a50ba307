// The folder that holds a jingle house's files. No other module reads or writes them.
//
// A decision is made by the one save of register.csv. Its summary is written afterward, so a crash
// can leave a summary missing but never wrong, and the next load writes what's missing.
//
// accepted.json only moves on when nothing has shrunk, or when the manager accepts the losses. A
// grant is noted there before it's saved, so that a crash can't leave it unwatched.
import io
import ./accepted { Accepted }
import ./books { Books, Contents }
import ./desk { Desk, Refusal, Request, Ruling, can_decide }
import ./losses { Loss }
import ./overpromises { Overpromise }
import ./register { Blocked }
import ./register_replay { agrees_with }
import ./register_writer { reads_back_as }
import ./sheet { Problems }
import ./stale_summaries
import ./summary
import ./summary_reader { SummaryFile }
import ./terms_sheets { TermsRow }
import ./wordings { Wordings, are_wordings_in, is_worded_as_typed, rewords_no_other }

// How long to wait while another copy of the program is loading or saving.
const lock_wait = 10s

// A desk, and the text of the files that describe it.
pub type Loaded {
  books: Books,
  pub readonly desk: Desk,
  wordings: Wordings,
  // The contracts, grants and trees as they were last accepted.
  baseline: Accepted,
  // What the contracts and grants have lost since. While there's any, nothing can be decided.
  pub readonly losses: List<Loss> = [],
  // Why accepted.json is behind the files, if nothing has shrunk and it still is.
  pub readonly watch_failure: Text? = none,
  // Why a summary is still missing, if one is.
  pub readonly summary_failure: Text? = none,
}
  claim agrees_with(@desk, @books.register)
  claim are_wordings_in(@wordings, @desk.register.catalog, @books.requests, @books.register)

// The files aren't as they were when they were loaded, or have shrunk since they were accepted.
pub data Changed {}

// `earlier` is what this run last loaded.
pub fn load(folder: Path, earlier: Frozen<Loaded>? = none) -> Loaded fails Problems {
  claim before read_books(_) { io.lock returned _ }
  claim before catch_up(_, books, _, _) { last read_books returned read and read == books }
  claim before remove_from_offers(_, names) {
    last overpromises.of_terms returned found
      and found.is_empty()
      and last stale_summaries.find returned stale
      and names == stale
  }

  claim if succeeds { remove_from_offers returned _ }

  // The queue only opens if no summary was found to promise a family that its tune has left.
  claim before catch_up(_, _, desk, _) { found_no_old_family(desk) }

  // The files only count as accepted if the comparison finds no loss, or there's nothing to
  // compare.
  claim before catch_up(_, books, desk, _) {
    last last_accepted(of_books, _) returned known
      and of_books == books
      and (known is none
        or known == Accepted(books, desk)
        or last Accepted.losses(compared, with_desk) returned lost
          and known == compared
          and identical(with_desk, desk)
          and lost.is_empty())
  }

  claim if succeeds and result.losses.is_empty() { catch_up returned _ }
  claim never uses files except [files.read, io.lock, remove_from_offers, catch_up]

  {
    _lock = io.lock("{folder}/", lock_wait)
    books = read_books(folder)
    Contents { desk, saved, wordings } = books.parse()

    var summaries = read_summaries(folder)
    stop_for(overpromises.of_terms(desk, summaries))
    stale = stale_summaries.find(desk, saved, summaries)
    remove_from_offers(folder, stale)

    if last_accepted(books, earlier) is some(baseline) and baseline != Accepted(books, desk) {
      losses = baseline.losses(desk)
      if not losses.is_empty() { return Loaded { books, desk, wordings, baseline, losses } }
    }

    // With no loss for y to accept, the manager has to remove a summary of an old family herself.
    // One that has just been removed doesn't count.
    if not stale.is_empty() { summaries = read_summaries(folder) }
    stop_for(overpromises.of_family(desk, summaries))
    catch_up(folder, books, desk, wordings)
  } catch io.Error(e) {
    fail Problems { lines: ["{e.unquoted()}"] }
  }
}

fn stop_for(found: [Overpromise]) {
  if not found.is_empty() {
    fail Problems { lines: found.map(each => copy each.message) }
  }
}

// The summaries that were last read have been searched for a family that a tune on this desk has
// left, and none was found.
spec fn found_no_old_family(desk: Desk) -> Bool {
  last overpromises.of_family(checked, summaries) returned found
    and identical(checked, desk)
    and found.is_empty()
    and last read_summaries returned read
    and read == summaries
}

// This run knows better than an accepted.json that has been deleted, or that it couldn't save.
fn last_accepted(books: Books, earlier: Frozen<Loaded>?) -> Accepted? {
  if earlier is some(seen) and (books.accepted is none or books.accepted == seen.books.accepted) {
    return seen.baseline
  }

  accepted.parse(try books.accepted)
}

// Accepts the files as the manager saw them, so whatever they have lost since is still a loss.
pub fn accept(folder: Path, seen: Loaded) -> Loaded fails Changed | io.Error {
  claim before read_optional(_) { io.lock returned _ }
  claim before save_accepted(_, books, baseline) {
    books == seen.books
      and baseline == Accepted(seen.books, seen.desk)
      and remove_durably returned _
      and last read_optional returned now
      and now == seen.books.accepted
  }

  claim if succeeds { save_accepted returned _ }
  claim never uses files except [files.read, io.lock, remove_durably, save_accepted]

  _lock = io.lock("{folder}/", lock_wait)
  names = summaries_to_write_again(folder, seen)

  // Another copy of the program may have accepted promises that weren't compared.
  if read_optional(accepted_path(folder)) != seen.books.accepted { fail Changed {} }

  // These go first, so that a crash can't leave them. The next load writes them again.
  remove_durably(folder, names)
  baseline = Accepted(seen.books, seen.desk)
  books = save_accepted(folder, seen.books, baseline)
  Loaded { books, desk: seen.desk, wordings: seen.wordings, baseline }
}

// Returns the names of those that promise too much, both by the files that the manager was asked
// about and by the files as they are. She may have put a slip right since.
fn summaries_to_write_again(folder: Path, seen: Loaded) -> List<Text> {
  summaries = read_summaries(folder)
  names = overpromises.of_family(seen.desk, summaries).map(found => copy found.file)
  if names.is_empty() { return names }
  desk = changed_desk(folder, seen) else return names
  still = Set.of(overpromises.of_family(desk, summaries).map(found => copy found.file))
  names.filter(name => still.has(name))
}

// Returns the desk that the files describe now, if they've changed and have no mistakes.
fn changed_desk(folder: Path, seen: Loaded) -> Desk? {
  books = read_books(folder) catch _ { return none }
  if books == seen.books { return none }
  books.to_desk() catch _ { return none }
}

fn remove_durably(folder: Path, names: [Text]) {
  claim never uses files except [io.remove, io.sync]
  claim if succeeds { io.sync returned _ }
  claim before io.remove(path, _) {
    any name in names { identical(path, summary_path(folder, name)) }
  }

  remove_from_offers(folder, names)

  // A run that was killed may have removed one that a power cut could still bring back.
  io.sync("{folder}/offers")
}

fn remove_from_offers(folder: Path, names: [Text]) {
  claim never uses files except [io.remove]
  claim before io.remove(path, _) {
    any name in names { identical(path, summary_path(folder, name)) }
  }

  for name in names { io.remove(summary_path(folder, name)) }
}

// Saves a decision on the request at `at`, but only if the files are still as the manager saw them.
pub fn record(folder: Path, seen: Loaded, at: Size, ruling: Ruling) -> Loaded
    fails Changed | Refusal | Blocked | io.Error {
  require at < seen.desk.requests.size

  spec catalog = seen.desk.register.catalog
  spec request = seen.desk.requests[at]
  spec decided = seen.desk.requests.with_item_at(at, Request { ..request, ruling })
  spec is_allowed = can_decide(seen.desk.register, request, ruling.decision)

  claim before read_books(_) { io.lock returned _ }
  claim before save_register(_, _) { last read_books returned now and now == seen.books }
  claim before io.remove(_, _) {
    last overpromises.of_terms returned found and found.is_empty()
  }

  claim before io.remove(_, _) { found_no_old_family(seen.desk) }
  claim before save_register(_, _) { Desk.decide returned _ }
  claim before io.remove(_, _) { register_writer.to_text returned _ }
  claim before catch_up(_, books, _, _) {
    any save_register(_, text) returned _ { books.register == text }
  }

  claim never uses files except [
    files.read,
    io.lock,
    remove_summaries,
    save_accepted,
    save_register,
    catch_up,
  ]

  // No decision is saved while a loss is waiting for an answer, or before accepted.json is.
  claim before save_register(_, _) { seen.losses.is_empty() and save_accepted returned _ }

  // What's saved has this decision and all the earlier ones, and so does what's shown afterward.
  claim before save_register(_, text) { reads_back_as(catalog, text, decided) }
  claim if succeeds {
    result.desk.requests == decided
      and any save_register(_, text) returned _ { result.books.register == text }
  }

  // Saving one decision never changes the regions of another.
  claim before save_register(_, text) {
    rewords_no_other(catalog, seen.books.register, text, request.id)
  }

  // The regions that were asked for are saved as they're typed, so no move can set the two apart.
  claim before save_register(_, text) {
    if seen.wordings.typed.get(at) is some(cell) {
      is_worded_as_typed(catalog, cell, text, request.id)
    }
  }

  // The old summary goes first, so that a crash can't leave it beside the new decision.
  claim before save_register(_, _) { remove_summaries returned _ }
  claim before remove_summaries(_, removed) { removed.id == request.id }

  // Only a change to the files or a fault of the disk stops a decision that's allowed.
  claim if is_allowed {
    succeeds or fails Changed or fails io.Error
  } else {
    fails and io.remove never called
  }

  if not seen.losses.is_empty() { fail Changed {} }

  _lock = io.lock("{folder}/", lock_wait)
  if read_books(folder) != seen.books { fail Changed {} }

  // The register may only look unchanged because it was put back after another copy's grant.
  summaries = read_summaries(folder)
  if not overpromises.of_terms(seen.desk, summaries).is_empty() { fail Changed {} }
  if not overpromises.of_family(seen.desk, summaries).is_empty() { fail Changed {} }

  var desk = seen.desk, wordings = seen.wordings
  desk.decide(at, ruling)
  wordings.word_row(desk, at)
  register = register_writer.to_text(desk, wordings)

  pending = desk.requests[at].grant().map(grant => TermsRow(desk.register.catalog, grant))
  books = save_accepted(folder, seen.books, Accepted { ..seen.baseline, pending })
  remove_summaries(folder, desk.requests[at])
  save_register(folder, register)
  catch_up(folder, Books { ..books, register }, desk, wordings)
}

// There's one for each way that the request's id has been spelled.
fn remove_summaries(folder: Path, request: Request) {
  spec own_path = summary_path(folder, summary.file_name(request))

  claim never uses files except [files.read, io.remove]
  claim if succeeds {
    any io.remove(path, _) returned _ { identical(path, own_path) }
  }

  claim before io.remove(path, _) {
    identical(path, own_path) or any name: Text {
      summary.is_file_of(name, request) and identical(path, summary_path(folder, name))
    }
  }

  io.remove(summary_path(folder, summary.file_name(request)))
  for name in summary_names(folder) {
    if summary.is_file_of(name, request) { io.remove(summary_path(folder, name)) }
  }
}

fn register_path(folder: Path) -> Path { "{folder}/register.csv" }

fn save_register(folder: Path, text: Str) {
  claim before io.save(path, _, _) { identical(path, register_path(folder)) }
  claim never uses files except [io.save]
  claim if succeeds {
    any io.save(_, saved, is_durable) returned _ { saved == text and is_durable }
  }

  io.save(register_path(folder), text)
}

fn accepted_path(folder: Path) -> Path { "{folder}/accepted.json" }

// Returns the books as they are afterward.
fn save_accepted(folder: Path, books: Books, baseline: Accepted) -> Books {
  claim before io.save(path, _, _) { identical(path, accepted_path(folder)) }
  claim never uses files except [io.sync_parent, io.save]
  claim if succeeds { result == Books { ..books, accepted: baseline.to_text() } }
  claim if succeeds and result != books {
    any io.save(_, saved, is_durable) returned _ { result.accepted == saved.utf8() and is_durable }
  }

  text = baseline.to_text()
  if books.accepted != text {
    // A run that was killed may have left a register that a power cut could still undo.
    io.sync_parent(register_path(folder))
    io.save(accepted_path(folder), text)
  }

  Books { ..books, accepted: text }
}

// Brings accepted.json and then the summaries up to date, so that a summary only promises what's
// watched. A failure doesn't undo a decision, so it's only reported.
fn catch_up(folder: Path, take books: Books, take desk: Desk, take wordings: Wordings) -> Loaded {
  proved require agrees_with(desk, books.register)
  proved require are_wordings_in(wordings, desk.register.catalog, books.requests, books.register)

  claim result.books == Books { ..old books, accepted: result.books.accepted }
  claim identical(result.desk, old desk)
  claim never uses files except [save_accepted, write_missing_summaries]
  claim before write_missing_summaries(_, summarized) {
    identical(summarized, old desk) and save_accepted returned _
  }

  baseline = Accepted(books, desk)
  saved = save_accepted(folder, books, baseline) catch e {
    return Loaded { books, desk, wordings, baseline, watch_failure: "{e.unquoted()}" }
  }

  write_missing_summaries(folder, desk) catch e {
    return Loaded { books: saved, desk, wordings, baseline, summary_failure: "{e.unquoted()}" }
  }

  Loaded { books: saved, desk, wordings, baseline }
}

fn write_missing_summaries(folder: Path, desk: Desk) {
  // Each file is a summary of a decision on this desk, under its own request's name.
  claim before io.save(path, saved, _) {
    last summary.text(of_desk, request, _) returned text
      and identical(of_desk, desk)
      and saved == text
      and identical(path, summary_path(folder, summary.file_name(request)))
  }

  claim before io.save(_, _, _) { io.sync_parent returned _ }
  claim never uses files except [files.read, io.sync_parent, io.make_folders, io.save]

  written = Set.of(summary_names(folder))
  unwritten = desk.requests.filter(request => {
    request.ruling is not none and not written.has(summary.file_name(request))
  })

  if unwritten.is_empty() { return }

  // A run that was killed may have left a register that a power cut could still undo.
  io.sync_parent(register_path(folder))
  io.make_folders("{folder}/offers")
  for request in unwritten {
    ruling = request.ruling else panic("only decided requests were kept")
    io.save(summary_path(folder, summary.file_name(request)), summary.text(desk, request, ruling))
  }
}

fn summary_path(folder: Path, name: Str) -> Path { "{folder}/offers/{name}" }

fn read_summaries(folder: Path) -> List<SummaryFile> {
  summary_names(folder).filter(name => name.ends_with(".txt")).map(name => {
    summary_reader.read(name, io.read(summary_path(folder, name)).utf8_lossy())
  })
}

fn summary_names(folder: Path) -> List<Text> {
  io.list_names("{folder}/offers") catch io.Error { reason: :missing, .. } { List<Text>() }
}

fn read_books(folder: Path) -> Books {
  Books {
    tunes: io.read_text("{folder}/tunes.csv"),
    regions: io.read_text("{folder}/regions.csv"),
    industries: io.read_text("{folder}/industries.csv"),
    contracts: io.read_text("{folder}/contracts.csv"),
    requests: io.read_text("{folder}/requests.csv"),
    register: read_optional(register_path(folder)),
    accepted: read_optional(accepted_path(folder)),
  }
}

fn read_optional(path: Path) -> Text? {
  io.read_text(path) catch io.Error { reason: :missing, .. } { none }
}
