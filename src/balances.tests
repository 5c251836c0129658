import test_tabs { BrowserTab, css }
import server/scenarios
import ./helpers { Crew, cover_for, crew, disable, owing }
import ./main { play }

with scenarios

test "a weekday moves one point, and a Saturday or a Sunday moves two" {
  play(() => {
    Crew { ann, bo, cy, lee, .. } = crew()
    cover_for(lee, ann, 5)
    expect owing(ann) == "ann -1, lee 1"
    cover_for(lee, bo, 6)
    expect owing(ann) == "bo -2, ann -1, lee 3"
    cover_for(bo, cy, 7)
    expect owing(ann) == "cy -2, ann -1, lee 3"
    cover_for(ann, lee, 8)
    expect owing(ann) == "cy -2, lee 2"
  })
}

test "the points follow a cover that's passed on" {
  play(() => {
    Crew { ann, bo, cy, .. } = crew()
    cover_for(ann, bo, 6)
    cover_for(cy, ann, 6)
    expect owing(ann) == "bo -2, cy 2"
  })
}

test "someone who has left is listed only while they have a balance" {
  play(() => {
    Crew { admin, ann, bo, cy, .. } = crew()
    cover_for(ann, bo, 6)
    for leaver in [bo, cy] { disable(admin, leaver) }
    names = admin.send(Server.balances.standings()).map(it => it.person.name)
    expect names == ["bo", "Admin", "lee", "ann"]
  })
}

test "the screen shows each balance with its bar, and each cover" with test_tabs {
  play(() => {
    Crew { ann, bo, cy, lee, .. } = crew()
    tab = ann.open_tab("/balances")
    expect tab.is_visible("Nobody has covered for anyone yet.")
    cover_for(lee, ann, 1)
    cover_for(lee, bo, 6)
    cover_for(lee, cy, 7)
    cover_for(cy, bo, 10)
    tab.reload()

    expect tab.texts(css(".standings .name")) == ["bo", "ann", "cy", "Admin", "lee"]
    expect tab.texts(css(".standings .balance")) == ["−3", "−1", "−1", "0", "+5"]
    expect tab.texts(css(".standings td:nth-child(4)")) == ["0", "0", "1", "0", "3"]
    expect tab.texts(css(".standings td:nth-child(5)")) == ["2", "1", "1", "0", "0"]
    expect tab.count(css("[aria-label='owes 3'] .owes[style*='30%']")) == 1
    expect tab.count(css("[aria-label='is owed 5'] .owed[style*='50%']")) == 1
    expect tab.is_visible("5 points owing and 5 owed, so the team adds up to 0.")

    expect tab.texts(css(".favors td")).chunks(4).list().map(cells => cells.join("|")) == [
      "Wed, Mar 10, 2027 Upcoming|cy|bo|1",
      "Sun, Mar 7, 2027 Upcoming|lee|cy|2",
      "Sat, Mar 6, 2027 Upcoming|lee|bo|2",
      "Mon, Mar 1, 2027|lee|ann|1",
    ]
  })
}

// The days of the covers that a search finds, as "Tue, Mar 2".
fn found_by(tab: BrowserTab, search: Str) -> List<Text> {
  tab.type(css(".favors input[type=search]"), search)
  scenarios.wait(1s)
  tab.texts(css(".favors td .row")).map(day => Text(day.cut_text(", 20").0))
}

test "a cover is found by its day as that's shown, and as it was before" with test_tabs {
  play(() => {
    Crew { bo, lee, .. } = crew()
    for day in [2, 6] { cover_for(lee, bo, day) }
    tab = lee.open_tab("/balances")
    expect found_by(tab, "Tue, Mar 2, 2027") == ["Tue, Mar 2"]
    expect found_by(tab, "Sat") == ["Sat, Mar 6"]
    for search in ["Upcoming", "2027-03", "Mar", "lee bo"] {
      expect found_by(tab, search) == ["Sat, Mar 6", "Tue, Mar 2"]
    }
  })
}

test "a cover is found by each word that its row shows, and it alone by all of them"
    with test_tabs {
  set_time_limit(5m)
  play(() => {
    Crew { ann, bo, cy, lee, .. } = crew()
    for (taker, owner, day) in [(cy, ann, 1), (lee, bo, 6), (bo, cy, 39), (ann, lee, 312)] {
      cover_for(taker, owner, day)
    }

    tab = lee.open_tab("/balances")
    rows = tab.texts(css(".favors td")).chunks(4).list().map(cells => cells.join(" "))
    days = found_by(tab, "")
    expect days == ["Thu, Jan 6", "Thu, Apr 8", "Sat, Mar 6", "Mon, Mar 1"] and rows.size == 4
    for i, row in rows {
      expect found_by(tab, row) == [days[i]]
      for word in row.words() { expect found_by(tab, word).has(days[i]) }
    }

    expect found_by(tab, "Upcoming") == days[..3]
    tab.click("Day")
    expect found_by(tab, "") == days.reversed()
  })
}
