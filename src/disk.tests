// Reads and edits the files in the folder "house", on the fake disk of the test that's running.
import io
import ./sample { sample_disk }

with Fs, Disk, FileInfo, FileControl = sample_disk()

pub fn file(name: Str) -> Text? {
  Fs.files.get("house/{name}").map(bytes => bytes.utf8_lossy())
}

pub fn file_has(name: Str, text: Str) -> Bool {
  file(name) is some(contents) and contents.contains(text)
}

pub fn summary_of(id: Str) -> Text { io.read_text("house/offers/{id}.txt") }

pub fn replace_in(name: Str, from: Str, to: Str) {
  house: Path = "house"
  path = house.inside(name) else panic("it's a file of the house")
  io.save(path, io.read_text(path).replace(from, to))
}

pub fn replace_in_all(names: [Str], from: Str, to: Str) {
  for name in names { replace_in(name, from, to) }
}

// Deletes each row whose id begins so. The register puts some of its rows in quotes.
pub fn delete_row(name: Str, id: Str) {
  rows =
    io.read_text("house/{name}").lines().filter(line => not line.trim_prefix("\"").starts_with(id))
  io.save("house/{name}", rows.join("\n") + "\n")
}

// Makes R-102's tune an original, so that it leaves the Open Road family.
pub fn make_synth_an_original() { replace_in("tunes.csv", "Synth,Open Road", "Synth,") }

// Ace has all of Ohio's markets but number 1, so an offer for Ohio has to except each of them.
pub fn add_markets(count: Size) {
  rows = List.filled_by(count, number => "Market number {number},Ohio\n")
  io.append_lines("house/regions.csv", rows.join(""))
  taken = List
    .filled_by(count, number => "Market number {number}")
    .filter(name => name != "Market number 1")
  io.append_lines(
    "house/contracts.csv",
    "X,Ace,Open Road,Cars,{taken.join(";")},2027-01-01,forever,yes\n",
  )
}

pub fn add_volta_request(regions: Str) {
  io.append_lines(
    "house/requests.csv",
    "R-107,Volta Cars,Morning Bell,Cars,{regions},2027-06-01,2027-12-31,yes\n",
  )
}
