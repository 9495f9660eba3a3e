// What a colleague teaches, and what a panel interviews in.
pub table Subject | label: Str {
  english         | "English"
  maths           | "Maths"
  science         | "Science"
  languages       | "Languages"
  humanities      | "Humanities"
  music           | "Music"
  art             | "Art"
  sport           | "Sport"
}
