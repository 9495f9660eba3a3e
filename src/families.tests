import test_tabs { css }
import server/scenarios { TestClient, wait }
import ./account { signed_in }
import ./fixtures { small_school }
import ./main { play }
import ./scene { child, open_school }

with scenarios

test "a corrected family keeps its declarations, and can't become another unasked" with test_tabs {
  play(() => {
    school = open_school()
    school.ann.declares("Okafor")
    [okafor, _, singh] = school.registrar.send(Server.applicants.families()) else never
    change = Edit.of(okafor.names, singh.names)
    expect school.registrar.send(Server.applicants.correct_family(okafor.id, change)) fails e
      and e.message == "Another family already has that surname and those parents."

    tab = school.registrar.open_tab("/timetable/{school.oak.id}")
    tab.click("Correct Ada Okafor's family")
    tab.type("Family name", "Singh")
    tab.type("Parents", "Pat Singh")
    tab.click("Save family")
    tab.click(css("[role=alertdialog] button", text: "Cancel"))
    expect school.registrar.send(Server.applicants.families()).size == 3
    tab.type("Family name", "Okafor-Singh")
    tab.click("Save family")
    expect school.registrar.send(Server.applicants.group(school.yew.id))[0].name
      == "Obi Okafor-Singh"
    expect school.ann.takes(school.yew, :chair) fails e and e.message.contains("declared a family")
  })
}

test "a declaration covers a sibling whose family is typed with another apostrophe or space" {
  play(() => {
    school = open_school()
    school.registrar.send(Server.applicants.add(school.oak.id, child("Finn O'Neil")))
    school.ann.declares("O'Neil")
    school.ann.takes(school.elm, :chair)

    sister =
      each(child("Orla O’Neil"), NewApplicant { ..child("Orla O'Neil"), parents: "Pat  O'Neil" })
    expect school.registrar.send(Server.applicants.add(school.elm.id, sister)) fails e
      and e.message.starts_with("Ann is on this panel, and has declared that family.")
  })
}

test "a Turkish surname in capitals is the same family, and its child the same child"
    with test_tabs {
  play(() => {
    school = scene.quiet_school()
    registrar = school.registrar
    registrar.send(Server.applicants.add(school.oak.id, child("Emre Yılmaz", parents: "Pat")))
    school.ann.declares("Yılmaz")

    tab = registrar.open_tab("/timetable/{school.yew.id}")
    tab.type("First name", "Ela")
    tab.type("Surname", "YILMAZ")
    tab.type("Parents or guardians", "Pat")
    tab.click("Add applicant")
    expect surnames(registrar) == ["Marsh", "Yılmaz"]
    expect tab.has_text(css(".applicants li"), "Ela Yılmaz")
    expect school.ann.takes(school.yew, :chair) fails e and e.message.contains("declared a family")
    for name in ["Emre YILMAZ", "Emre Yilmaz"] {
      expect registrar.send(
        Server.applicants.add(school.elm.id, child(name, parents: "Pat"))
      ) fails e and e.message == "Emre Yılmaz is already with Oak."
    }

    for name in ["Al Çelik", "Bea ÇELİK", "Cem Strauß", "Dee STRAUSS", "Eva Müller", "Fay Muller"] {
      registrar.send(Server.applicants.add(school.elm.id, child(name, parents: "Pat")))
    }

    expect surnames(registrar) == ["Marsh", "Yılmaz", "Çelik", "Strauß", "Müller", "Muller"]
  })
}

fn surnames(registrar: TestClient) -> List<Text> {
  registrar.send(Server.applicants.families()).map(it => Text(it.names.surname))
}

// Each row has the ways in which a keyboard, or a paste from a document, may give one character.
const typings: List<List<Text>> = [
  ["o", "O", "o\u{200b}", "\u{ad}o", "o\u{200e}"],
  ["é", "É", "e\u{301}"],
  ["fi", "Fi", "ﬁ"],
  ["i", "I", "ı", "İ", "I\u{307}", "i\u{307}"],
  ["î", "Î", "ı\u{302}"],
  ["李"],
  [" ", "  ", "\u{a0}", "\t"],
  ["'", "’", "‘", "ʼ", "`"],
  ["-", "\u{2011}", "–", " - "],
]

data Keystroke { row: u8, ways: [u8; 2] }

fn typed(keystrokes: [Keystroke], attempt: Int) -> Text {
  characters = keystrokes.map(keystroke => {
    ways = typings[Int(keystroke.row) % typings.size]
    copy ways[Int(keystroke.ways[attempt]) % ways.size]
  })

  "N{characters.join("")}"
}

test "names are told apart by their letters, and not by how they're typed" (
  names: [[Keystroke; 5]; 3],
) {
  play(() => {
    registrar = signed_in("registrar")
    oak = scene.add_panel(registrar, "Oak", "2027-03-02", "09:00", "10:00", [])
    elm = scene.add_panel(registrar, "Elm", "2027-03-03", "09:00", "10:00", [])
    [first, again] = [0, 1].map(attempt => NewApplicant {
      first_name: typed(names[0], attempt),
      surname: typed(names[1], attempt),
      parents: typed(names[2], attempt),
    }) else never

    registrar.send(Server.applicants.add(oak.id, first))
    expect registrar.send(Server.applicants.add(elm.id, again)) fails e
      and e.message.ends_with("is already with Oak.")

    for letter in ["e", "é", "李"] {
      for other in [
        NewApplicant { ..again, first_name: again.first_name + letter },
        NewApplicant { ..again, surname: again.surname + letter },
        NewApplicant { ..again, parents: again.parents + letter },
      ] {
        registrar.send(Server.applicants.add(elm.id, other))
      }
    }

    // Three of those are siblings, and each of the other six has a family of their own.
    expect registrar.send(Server.applicants.families()).size == 7
  })
}

test "of two spellings that were saved as separate families, a sibling joins the one that's picked" {
  var school = small_school()
  spellings = ["O'Neil", "O’Neil"].map(surname => Family { surname, parents: "Pat" })
  for i, family in spellings { school.families.put(8 + i, family) }
  expect spellings.map(family => find_or_add(edit school, family)) == [8, 9]
}

test "of two families that were saved with different i's, a sibling joins the closer" {
  var school = small_school()
  for i, surname in ["YILMAZ", "Yılmaz"] {
    school.families.put(8 + i, Family { surname, parents: "Pat" })
  }

  typed_names = ["Yılmaz", "yılmaz ", "YILMAZ", "Yilmaz", "YİLMAZ"]
  expect typed_names.map(surname => find_or_add(edit school, Family { surname, parents: "pat" }))
    == [9, 9, 8, 8, 8]
}
