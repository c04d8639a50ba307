// The files in sample/, for tests.
import system { FakeDisk }
import ./books { Books }
import ./desk { Desk }

const files = embed "../sample/"

pub fn sample_file(name: Str) -> Text {
  (_, bytes) = files.first_where(file => file.0 == name) else panic("there's no such sample")
  bytes.utf8_lossy()
}

pub fn sample_books() -> Books {
  Books {
    tunes: sample_file("tunes.csv"),
    regions: sample_file("regions.csv"),
    industries: sample_file("industries.csv"),
    contracts: sample_file("contracts.csv"),
    requests: sample_file("requests.csv"),
  }
}

pub fn sample_desk() -> Desk {
  sample_books().to_desk() catch _ { panic("the sample is valid") }
}

// A disk with the sample in the folder "house".
pub fn sample_disk() -> FakeDisk {
  var disk = FakeDisk.new()
  for (name, bytes) in files { disk.files["house/{name}"] = copy bytes }
  disk
}
