// What the manager may type in a summary's file.

// Most of these begin as a line of a summary does, and some could be one.
pub table Note  | line: Str {
  blank         | ""
  fee           | "Fee 4000"
  greeting      | "Offer summary for Dana Ruiz, Maple Auto"
  maple         | "Offer summary for Maple Auto"
  alder         | "Offer summary for Alder Bank"
  phoned        | "Request taken by phone on Monday."
  request       | "Request R-102, 2027-01-05"
  other_request | "Request R-999, 2027-01-05"
  tune          | "Tune       Pocket Polka"
  industry      | "Industry contact: Dana"
  discount      | "Asked for a discount"
  asked         | "Asked for  World, from 2027-01-01, with no end, exclusive"
  invoiced      | "Granted requests are invoiced monthly."
  more          | "Granted    World, from 2027-01-01, with no end, exclusive"
  less          | "Granted    Canada, 2027-04-01 to 2027-04-30, exclusive"
  held          | "This request is on hold. Nothing is granted or reserved."
  polka_family  | "No other client may use a tune of the Pocket Polka family in this industry, there and then."
  synth_family  | "No other client may use a tune of the Open Road Synth family in this industry, there and then."
}

// Seven of them could make a second summary of R-102, which nothing could tell from the first.
type Lines = List<Note> where it.size <= 6

pub data Notes { above: Lines, below: Lines }

pub fn Notes.around(self, summary: Str) -> Text { typed(@above) + summary + typed(@below) }

fn typed(notes: [Note]) -> Text { notes.map(note => "{note.line}\n").join("") }

type Width = Int where 1 <= it <= 100

// How an editor wraps text. A line may end at a space or after a hyphen.
pub data Wrapping { width: Width, joins_lines: Bool, indents: Bool, uses_cr_lf: Bool }

pub fn Wrapping.apply(self, text: Str) -> Text {
  paragraphs = text.split_text(if @joins_lines { "\n\n" } else { "\n" })
  wrapped =
    paragraphs.map(paragraph => @fill(paragraph)).join(if @joins_lines { "\n\n" } else { "\n" })
  (wrapped + "\n").replace("\n", if @uses_cr_lf { "\r\n" } else { "\n" })
}

fn Wrapping.fill(self, paragraph: Str) -> Text {
  var lines = List<Text>(), line = ""
  for word in paragraph.words() {
    for at, piece in word.split_inclusive('-') {
      if not line.is_empty() and line.size + piece.size >= @width {
        lines.push(replace(edit line, ""))
      }

      line += if at == 0 and not line.is_empty() { " {piece}" } else { copy piece }
    }
  }

  (lines + [line]).join(if @indents { "\n  " } else { "\n" })
}
