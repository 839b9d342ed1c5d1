// The file that keeps the shelf between visits.
import io
import json
import settings
import ./shelf { Piece, Shelf }

// The screen stands still while a save waits for another game's, so it soon gives up.
const longest_wait = 1s

pub fn folder() -> Path fails settings.Invalid {
  settings.path("XDG_DATA_HOME/glassblower")
    else settings.path("HOME/.local/share/glassblower")
    else fail settings.invalid("HOME", "it isn't set")
}

pub const file_name = "shelf.json"

pub fn file_in(home: Path) -> Path { "{home}/{file_name}" }

pub fn load(home: Path) -> Shelf {
  saved = io.read(file_in(home)) catch io.Error { reason: :missing, .. } { return Shelf.new() }
  json.decode_saved<Shelf>(saved)
}

// Adds pieces to what the file holds now, which may include another game's, and returns it all.
pub fn add(home: Path, pieces: [Piece]) -> Shelf {
  io.make_folders(home)
  var merged = Shelf.new()
  io.update(file_in(home), wait: longest_wait, contents => {
    merged = if contents is some(saved) { json.decode_saved<Shelf>(saved) } else { Shelf.new() }
    for piece in pieces { merged.add(piece) }
    json.encode(merged).into_bytes()
  })

  merged
}
