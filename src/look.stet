// What one look at the photographer's folder found.
import ./catalog { Entry }
import ./picture { Picture, Shot }
import ./ratings { Ratings, name_of }
import ./roster { Roster }

pub data Found { file: Text, shot: Shot }
pub type File = whole(Found) | unusable(reason: Text) | clash

pub fn File.flaw(self) -> Text? {
  match self {
    :whole(_) => none
    :unusable(reason) => reason
    :clash => "two files have this name, apart from capitals"
  }
}

// The folder at one moment. `files` has those that the ratings name, with the same keys, apart from
// any that have too few stars and aren't in the ledger. It also has those that the ledger or XMP
// calls for. `xmp` has the same keys too, and is empty without --xmp.
pub data Look {
  ratings: Ratings,
  lacks_ratings_file: Bool = false,
  roster: Roster,
  roster_problem: Text? = none,
  files: Map<Text, File>,
  xmp: Map<Text, Entry> = Map(),
  changing: Set<Text> = Set(),  // These names' XMP is being saved, so `xmp` may be out of date.
}
  where every name, file in files {
    if file is :whole(found) { name_of(found.file) == name }
  }

pub fn Look.shot_named(self, name: Str) -> Shot? {
  if @files.get(name) is some(:whole(found)) { found.shot } else { none }
}

// Whether another picture has this one's name. A file that has only been edited still has its time.
pub fn Look.has_rival(self, picture: Picture) -> Bool {
  claim result == @reuses_name_of(picture)

  match @files.get(name_of(picture.file)) {
    some(:whole(found)) => not found.shot.is_same_picture(picture.shot)
      and (found.shot.taken is none or found.shot.taken != picture.shot.taken)
    some(:clash) => true
    some(:unusable(_)) | none => false
  }
}

// The picture's name is on two files, or on one with another picture and not with the same time.
pub spec fn Look.reuses_name_of(self, picture: Picture) -> Bool {
  file = @files.get(name_of(picture.file))
  file is some(:clash)
    or (file is some(:whole(found))
      and not found.shot.is_same_picture(picture.shot)
      and not (found.shot.taken is some(time) and picture.shot.taken == time))
}
