// A school to try the app with. Everyone in it is invented.
import ../share/duty { Duty }
import ../share/subject { Subject }

pub table Teacher | full_name: Str     | subject: Subject | is_senior: Bool | cap: Int {
  ashworth        | "Helen Ashworth"   | :english         | true            | 3
  banerjee        | "Ravi Banerjee"    | :maths           | true            | 3
  castellan       | "Miriam Castellan" | :languages       | true            | 3
  duffy           | "Owen Duffy"       | :science         | true            | 2
  eze             | "Grace Eze"        | :humanities      | true            | 3
  fairley         | "Tom Fairley"      | :maths           | false           | 3
  gill            | "Simran Gill"      | :maths           | false           | 2
  holt            | "Imogen Holt"      | :english         | false           | 4
  idris           | "Yusuf Idris"      | :english         | false           | 3
  jansen          | "Petra Jansen"     | :science         | false           | 3
  kowal           | "Daniel Kowal"     | :science         | false           | 2
  laurent         | "Celine Laurent"   | :languages       | false           | 3
  mbeki           | "Felix Mbeki"      | :music           | false           | 2
  novak           | "Anna Novak"       | :art             | false           | 4
}

// `day` counts from the Monday of the week after next, which is 0. So Ash sat last week.
pub table Panel | title: Str | subject: Subject | room: Str      | day: Int | from: Str | to: Str {
  ash           | "Ash"      | :english         | "Room 7"       | -18      | "09:00"   | "10:30"
  alder         | "Alder"    | :maths           | "Old Library"  | 0        | "09:00"   | "10:30"
  birch         | "Birch"    | :english         | "Room 12"      | 0        | "09:30"   | "11:00"
  cedar         | "Cedar"    | :science         | "Lab 2"        | 0        | "14:00"   | "15:30"
  elm           | "Elm"      | :english         | "Old Library"  | 1        | "09:00"   | "10:30"
  hazel         | "Hazel"    | :languages       | "Room 7"       | 1        | "11:00"   | "12:30"
  larch         | "Larch"    | :maths           | "Room 12"      | 1        | "11:00"   | "12:30"
  maple         | "Maple"    | :music           | "Recital Room" | 2        | "09:30"   | "11:00"
  oak           | "Oak"      | :science         | "Lab 2"        | 2        | "13:30"   | "15:00"
  rowan         | "Rowan"    | :maths           | "Old Library"  | 3        | "09:00"   | "10:30"
  willow        | "Willow"   | :english         | "Room 12"      | 3        | "10:30"   | "12:00"
}

pub table Family | surname: Str | parents: Str {
  abara          | "Abara"      | "Chidi and Ngozi Abara"
  bellamy        | "Bellamy"    | "Kate Bellamy"
  chen           | "Chen"       | "Wei and Laura Chen"
  doyle          | "Doyle"      | "Niamh and Sean Doyle"
  ellery         | "Ellery"     | "Marcus Ellery"
  farouk         | "Farouk"     | "Amira and Hassan Farouk"
  greer          | "Greer"      | "Fiona Greer and Jo Platt"
  hallam         | "Hallam"     | "Robert and Susan Hallam"
  iyer           | "Iyer"       | "Lakshmi and Arun Iyer"
  joyce          | "Joyce"      | "Bridget Joyce"
  kessler        | "Kessler"    | "David and Ruth Kessler"
  lindo          | "Lindo"      | "Marcia Lindo"
  moretti        | "Moretti"    | "Paolo and Claire Moretti"
  nash           | "Nash"       | "Stephen Nash"
  osei           | "Osei"       | "Abena and Kofi Osei"
  pryce          | "Pryce"      | "Gwen and Huw Pryce"
  quinn          | "Quinn"      | "Alison Quinn"
  rahman         | "Rahman"     | "Nadia and Tariq Rahman"
  sato           | "Sato"       | "Emi and Ken Sato"
  thorne         | "Thorne"     | "Judith Thorne"
  usher          | "Usher"      | "Neil and Pam Usher"
  varga          | "Varga"      | "Eszter Varga"
  whitlock       | "Whitlock"   | "James and Priya Whitlock"
  yilmaz         | "Yilmaz"     | "Deniz and Elif Yilmaz"
  zielinski      | "Zielinski"  | "Marta Zielinska"
  adeyemi        | "Adeyemi"    | "Tunde and Rose Adeyemi"
  brandt         | "Brandt"     | "Ulrike Brandt"
}

// The Abaras and the Hallams have twins, who are on different panels.
pub const applicants: List<(Panel, Str, Family)> = [
  (:ash, "Femi", :adeyemi), (:ash, "Greta", :brandt),
  (:alder, "Ada", :abara), (:alder, "Theo", :bellamy), (:alder, "Lily", :chen),
  (:birch, "Ciaran", :doyle), (:birch, "Poppy", :ellery), (:birch, "Omar", :farouk),
  (:cedar, "Isla", :greer), (:cedar, "George", :hallam), (:cedar, "Meera", :iyer),
  (:elm, "Obi", :abara), (:elm, "Maeve", :joyce), (:elm, "Noah", :kessler),
  (:hazel, "Jada", :lindo), (:hazel, "Luca", :moretti),
  (:larch, "Edith", :hallam), (:larch, "Freddie", :nash), (:larch, "Kwame", :osei),
  (:maple, "Carys", :pryce), (:maple, "Rory", :quinn),
  (:oak, "Zara", :rahman), (:oak, "Hana", :sato), (:oak, "Jasper", :thorne),
  (:rowan, "Beth", :usher), (:rowan, "Miklos", :varga),
  (:willow, "Anika", :whitlock), (:willow, "Emre", :yilmaz), (:willow, "Jakub", :zielinski),
]

pub const places: List<(Panel, Duty, Teacher)> = [
  (:alder, :chair, :ashworth), (:alder, :interviewer, :fairley), (:alder, :observer, :novak),
  (:birch, :chair, :duffy), (:birch, :interviewer, :holt), (:birch, :observer, :laurent),
  (:cedar, :chair, :banerjee), (:cedar, :interviewer, :duffy),
  (:elm, :chair, :eze), (:elm, :interviewer, :idris), (:elm, :observer, :kowal),
  (:hazel, :interviewer, :laurent),
  (:larch, :chair, :banerjee), (:larch, :interviewer, :gill),
  (:maple, :chair, :castellan), (:maple, :interviewer, :mbeki), (:maple, :observer, :novak),
  (:oak, :interviewer, :jansen),
  (:willow, :observer, :gill),
]

// Nobody can take a place on a panel that has begun, so these are recorded as stand-ins.
pub const sitters: List<(Panel, Teacher)> = [(:ash, :eze), (:ash, :holt), (:ash, :gill)]

// The first child on this panel has appealed, and is to be heard in this room, on this day, from
// and until these times. That's while Alder and Birch sit, so not everyone is offered.
pub const appeal: (Panel, Str, Int, Str, Str) = (:ash, "Head's Study", 0, "10:00", "11:00")

// These are made after the places are taken, so the last releases one, and raises an alert.
pub const declarations: List<(Teacher, Family, Str)> = [
  (:ashworth, :hallam, "Robert is a governor, and a friend."),
  (:eze, :hallam, "I'm Edith's godmother."),
  (:castellan, :moretti, "I tutored Luca last summer."),
  (:jansen, :whitlock, "Our daughters swim together."),
  (:idris, :kessler, "They live next door."),
]

// Who is busy on which day, from when and until when.
pub const busy_times: List<(Teacher, Int, Str, Str)> = [
  (:ashworth, 2, "08:00", "17:00"),
  (:fairley, 1, "10:45", "13:00"),
  (:holt, 1, "08:30", "10:00"),
  (:mbeki, 3, "08:00", "17:00"),
]

// This domain is reserved for examples, so no mail to it can reach anyone.
pub fn Teacher.email(self) -> Text { "{@name}@school.example" }
