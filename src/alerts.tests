import test_tabs { css }
import server/scenarios { becomes_true, kill, start, wait }
import ./main { play }
import ./scene { open_school }
import ./places
import ./grid

with scenarios

test "the registrar is alerted at once to a released place and a shortage" with test_tabs {
  play(() => {
    school = open_school()
    school.ann.takes(school.oak, :chair)
    school.di.takes(school.yew, :interviewer)
    tab = school.registrar.open_tab("/declarations")
    expect tab.is_visible("Nobody has declared a family.") and tab.count(css("nav .badge")) == 0

    for teacher in [school.di, school.bo, school.cy] { teacher.declares("Okafor") }
    expect becomes_true(5s, () => tab.texts(css("nav .badge")) == ["2"])
    expect tab.texts(css("article h3, article p")) == [
      "Cy knows the Okafor family",
      "Oak: No senior colleague is left to chair its appeals.",
      "Di knows the Okafor family",
      "Yew: Their place as subject interviewer was released.",
    ]

    wait(1s)
    tab.click("Dismiss Cy, Okafor")
    expect tab.texts(css("article h3")) == ["Di knows the Okafor family"]
    expect tab.count(css("tbody tr")) == 3
    tab.click("Yew")
    expect tab.texts(css("aside h2")) == ["Ann", "Yew"]
  })
}

test "dismissing an alert twice doesn't lose a later one, and alerts outlast a restart" {
  play(() => {
    school = open_school()
    school.ann.takes(school.oak, :chair)
    school.bo.takes(school.elm, :chair)
    school.ann.declares("Marsh")
    dismissing = Server.alerts.dismiss(school.registrar.send(Server.alerts.waiting())[0].id)
    school.registrar.send(dismissing)
    school.bo.declares("Singh")
    school.registrar.send(dismissing)

    kill()
    start([])
    expect school.registrar.send(Server.alerts.waiting()).map(alert => alert.colleague) == ["Bo"]
    expect school.ed.client.send(Server.alerts.waiting()).is_empty()
  })
}

test "only the registrar can strike out a mistaken declaration" with test_tabs {
  play(() => {
    school = open_school()
    ann = school.ann
    ann.client.send(ann.declaring("Okafor", note: "Neighbours"))
    ann.declares("Okafor")  // A repeat with no note mustn't wipe out the first.
    seen = Seen.of(school.registrar.send(Server.alerts.declarations())[0])
    expect ann.client.send(Server.alerts.strike_out(seen)) fails e and e.kind is :forbidden

    tab = school.registrar.open_tab("/declarations")
    expect tab.texts(css("tbody td"))[..4]
      == ["Ann", "Okafor (Pat Okafor)", "Oak, Yew", "Neighbours"]
    tab.click("Strike out Ann, Okafor (Pat Okafor)")
    tab.click("Strike it out")
    ann.takes(school.oak, :chair)
  })
}

test "striking out a mistake doesn't remove a declaration that has since replaced it"
    with test_tabs {
  play(() => {
    school = open_school()
    (registrar, ann) = (school.registrar, school.ann)
    ann.client.send(ann.declaring("Okafor", note: "Wrong family, sorry"))
    (slow, quick) = (registrar.open_tab("/declarations"), registrar.open_tab("/declarations"))
    for tab in [slow, quick] { tab.click("Strike out Ann, Okafor (Pat Okafor)") }
    quick.click("Strike it out")
    ann.client.send(ann.declaring("Okafor", note: "They are my cousins after all"))

    wait(5s)
    slow.click("Strike it out")
    expect registrar.send(Server.alerts.declarations()).map(it => it.note)
      == ["They are my cousins after all"]
  })
}

test "the server refuses a late strike-out too, even if the new declaration has the same note" {
  play(() => {
    school = open_school()
    school.ann.declares("Okafor")
    striking =
      Server.alerts.strike_out(Seen.of(school.registrar.send(Server.alerts.declarations())[0]))
    for _ in 0..2 { school.registrar.send(striking) }
    wait(1s)
    school.ann.declares("Okafor")
    expect school.registrar.send(striking) fails e and e.message.contains("new declaration")
  })
}

// A tab that's open during a deploy stays on the old release, and reads its replies by these names.
test "alerts and the grid are sent under the names that earlier pages know" {
  play(() => {
    (school, _) = scene.staffed_appeal()
    registrar = school.registrar
    school.bo.declares("Marsh")
    registrar.send(Server.places.record_stand_in(school.di.id, school.oak.id))
    waiting = registrar.post_call(Server.alerts.waiting())
    expect waiting.contains(`"declarer":"Bo","surname":"Marsh","effects":`)
    expect waiting.contains(`"declarer":"Di","surname":"","effects":[]`)
    expect waiting.contains(`"stood_in_on":"Oak"`)
    expect registrar.post_call(Server.grid.whole()).contains(`"standing":{"seated":"chair"}`)
  })
}
