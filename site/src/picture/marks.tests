// A model of where a clip is painted, for click/painted.tests.

// Whether these marks paint a place, or one of them is a ring round it.
pub fn is_on(marks: [Mark], place: Vec2, blur: F32) -> Bool {
  marks.any(
    mark => mark.color_at(place, blur).a > 0.5 or (place - mark.from).length() < mark.radius
  )
}
