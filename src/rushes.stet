// A rush doesn't pick a picture or lift a hold, so one that can send nothing is reported.
import ./look { Look }
import ./picture { Picture }

// The pictures already have their wishes and their `rush` lines from this look.
pub fn problems(look: Look, pictures: [Picture]) -> List<Text> {
  look.ratings.rush_lines.filter_map((name, line) => {
    picture = pictures.first_where(listed => listed.rush_line == line)
    reason = try obstacle(look, name, picture)
    file = picture?.file else look.xmp.get(name)?.file else name
    "{file}: line {line} of ratings.txt can't rush it, since {reason}"
  })
}

fn obstacle(look: Look, name: Str, picture: read Picture?) -> Text? {
  if picture is some(listed) {
    if is_withdrawn(listed) { return "it's withdrawn" }
    if listed.wish is :send(_) or listed.has_full_size { return none }
  }

  if look.ratings.by_name.get(name) is some(:withdraw) { return "it's withdrawn" }
  if look.xmp.get(name) is some(entry) and entry.reading().is_reject() { return "it's rejected" }
  "it isn't picked or is on hold"
}

// The desk may know of a withdrawal from a record that was lost.
fn is_withdrawn(picture: Picture) -> Bool {
  picture.wish is :withdraw or picture.stage is :canceled or picture.notices.has(:withdrawal)
}
