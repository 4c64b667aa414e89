// What both the server and the page have to say.

pub fn too_late_to_join(organizer_name: Str) -> Text {
  "Names have been drawn, so {organizer_name} would have to undo the draw to add you."
}
