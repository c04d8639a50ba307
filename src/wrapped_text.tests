test "a phrase is found across a line break, and only as whole words" {
  expect split_at_phrase("we Asked\nfor  more", "Asked for") == ("we", "more")
  expect split_at_phrase("we Asked forty", "Asked for") is none
}

test "a label that begins a line goes before an earlier one inside a line" {
  text = "My Tune Ltd\nTune Polka"
  expect split_at_label(text, "Tune") == ("My Tune Ltd", "Polka")
  expect split_at_phrase(text, "Tune") == ("My", "Ltd\nTune Polka")
  expect split_at_label("Ann Tune Polka", "Tune") == ("Ann", "Polka")
}

test unwrapped {
  "Open\nRoad"    => "Open Road"
  "Three-\nNote"  => "Three-Note"
  "Bell -\nBrass" => "Bell - Brass"
}

test begins_with_name {
  "OPEN\nRoad\nFee 4000", "Open Road" => true
  "Open Road Synth", "Open Road"      => false
  "Open\nFee 4000", "Open Road"       => false
}
