import test_tabs { BrowserTab, css }
import server/scenarios { wait }
import ./helpers/accounts { joined, signed_in }
import ./helpers/actions { recording_of }
import ./helpers/teams { TeamWithChitra, three_continents }
import ./main { play }
import ./people
import ./planning

with scenarios

// Ana earns 4, 0 and 2, Ben earns 0 and 5, and Chitra earns 2 but misses the calls that were worth
// 5 and 0 to her. The calls are booked and recorded out of order.
fn team_with_history() -> TeamWithChitra {
  team = three_continents()
  (third, first, second) =
    (team.ana.book(2, 4, "Third"), team.ana.book(1, 14, "First"), team.ana.book(1, 18, "Second"))
  (_, canceled) = (team.ana.book(9, 16, "Still to come"), team.ana.book(1, 13, "Canceled"))
  wait(24h)
  team.ana.client.send(recording_of(second, [team.ana]))
  team.ana.client.send(recording_of(third, [team.ana, team.ben]))
  team.ana.client.send(recording_of(first, [team.ana, team.ben, team.chitra]))
  team.ana.cancel(canceled)
  team
}

fn width_of(tab: BrowserTab, row: Int, part: Str) -> Text {
  style = tab.attribute(css(".burden:nth-child({row}) .{part}"), "style") else ""
  style.replace("width:", "").replace(";", "").trim()
}

test "the charts show what each person has earned by coming" with test_tabs {
  play(() => {
    tab = team_with_history().ben.client.open_tab("/tally")
    expect tab.texts(css(".stats dd")) == ["3", "6", "2", "5"]
    expect tab.texts(css(".burden .name")) == ["Ana", "Ben", "Chitra"]
    expect tab.texts(css(".burden strong")) == ["6", "5", "2"]

    // The longest bar is Ana's 6 points and the 1 that she has booked.
    expect tab.count(css(".bar > span")) == 6
    expect width_of(tab, 1, "rated-painful") == "57.1%"
      and width_of(tab, 1, "rated-awkward") == "28.5%"
    expect width_of(tab, 2, "rated-brutal") == "71.4%" and width_of(tab, 3, "booked") == "42.8%"

    expect tab.texts(css(".ticks small")) == ["8", "6", "4", "2", "0"]
    expect tab.attribute(css("polyline.chosen"), "points") == "0,8 1,8 2,8 3,3"
    expect tab.texts(css("tbody td:first-child")) == ["Third", "First"]

    tab.click("Ana, 6 points")
    expect tab.attribute(css("polyline.chosen"), "points") == "0,8 1,4 2,4 3,2"
    expect tab.texts(css("tbody td:nth-child(3)")) == ["2", "0", "4"]
    expect tab.texts(css("tbody td:nth-child(4)")) == ["6", "4", "4"]
  })
}

test "each line is joined to its owner's name, which picks it out" with test_tabs {
  play(() => {
    tab = team_with_history().ben.client.open_tab("/tally")
    expect tab.texts(css(".line-names button")) == ["Ana 6", "Ben 5", "Chitra 2"]
    expect tab.attribute(css("polyline.color-0"), "points") == "0,8 1,4 2,4 3,2"
    expect tab.attribute(css("polyline.color-2"), "points") == "0,8 1,6 2,6 3,6"

    // Each join runs from the end of a line to the middle of its name.
    (names, lines) =
      (tab.bounding_boxes(css(".line-names button")), tab.bounding_box(css("svg[role=img]")))
    for at, end in ["2", "3", "6"] {
      join = css(".joins .color-{at}")
      height = (tab.attribute(join, "y2")?.to_float() else never) / 8.0 * lines.height
      expect tab.attribute(join, "y1") == end
      expect (lines.y + height - names[at].y - names[at].height / 2.0).abs() < 1.0
    }

    tab.click(css(".line-names .color-2", text: "Chitra 2"))
    expect tab.attribute(css("polyline.chosen"), "points") == "0,8 1,6 2,6 3,6"
    expect tab.is_visible("The calls that Chitra came to")
  })
}

test "a year later, the planner still ranks by the tallies on the chart" {
  play(() => {
    _ = team_with_history()
    wait(24h * 366)
    chair = signed_in("Ana")
    (chart, plan) =
      (chair.send(Server.tallies.ledger()), chair.send(Server.planning.plan(none, none)))
    expected: List<(Text, Int)> = [("Ana", 6), ("Ben", 5), ("Chitra", 2)]
    expect chart.burdens.map(it => (copy it.name, it.tally)) == expected
    expect plan.timelines.map(it => (copy it.name, it.tally)) == expected

    // With no history it would be 16:00. This hour adds 0, 1 and 4.
    expect (plan.choices[0].hour, plan.choices[0].highest()) == (17, 6)
  })
}

test "someone who has left keeps their tally, but isn't counted as the lowest" with test_tabs {
  play(() => {
    team = team_with_history()
    signed_in("admin").send(Server.people.set_disabled(team.chitra.id, true))
    tab = team.ana.client.open_tab("/tally")
    expect tab.texts(css(".burden .name")) == ["Ana", "Ben", "Chitra (left)"]
    expect tab.texts(css(".stats dd")) == ["3", "6", "5", "6"]
  })
}

test "the tally says why it's empty, and a newcomer can't see it" with test_tabs {
  play(() => {
    tab = signed_in("admin").open_tab("/tally")
    expect tab.is_visible("Tallies appear here once people have saved their hours.")
    _ = three_continents()
    tab.reload()
    expect tab.is_visible("The lines begin once a chair has recorded a call.")
    expect joined("stranger").send(Server.tallies.ledger()) fails e and e.kind is :forbidden
  })
}
