// What a group's appeals lack. They need a senior colleague in the chair, and one other.
pub table Shortage | label: Str            | sentence: Str {
  no_chair         | "No appeal chair"     | "No senior colleague is left to chair its appeals."
  no_second        | "No appeal colleague" | "Nobody is left to sit with its appeal chair."
}
