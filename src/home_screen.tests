// The first screen, which lists the debriefs and prompts those who still owe an account.
import test_tabs { css }
import server/scenarios
import ../share/callout { Callout }
import ./account { signed_in }
import ./brigade { Brigade, paged, shed_fire, water_on, with_open_debrief, with_three_accounts }
import ./crew
import ./facilitating
import ./main { play }
import ./people { invited }

test "the first screen prompts just those who still owe an account" with scenarios, test_tabs {
  play(() => {
    Brigade { id, fay, ann, bo, .. } = with_open_debrief()
    brigade.hand_in(ann, id, [[paged, water_on]])
    for member in [fay, ann] {
      expect member.open_tab("/").count(css(".account-prompt")) == 0
    }

    tab = bo.open_tab("/")
    expect tab.texts(css("td")) == ["Shed fire", "Feb 26, 2027", "Mill Road", "Open", "1 of 3", ""]
    expect tab.texts(css(".account-prompt .handed-in")) == ["1 of 3 handed in"]
    expect ["value", "max"].filter_map(name => tab.attribute(css("progress"), name)) == ["1", "3"]
    tab.click("Give your account")
    expect tab.is_visible("What came first?") and not tab.is_visible("Setup")
  })
}

test "the latest callout is listed first, and a closed one prompts nobody"
    with scenarios, test_tabs {
  play(() => {
    Brigade { id, fay, .. } = with_three_accounts()
    (gus, gus_id) = invited("gus", :facilitator)
    signed_in("admin").send(Server.crew.add(id, gus_id))
    brigade.close(fay, id)
    for day in [28, 3] {
      callout = Callout { title: "Fire {day}", date: shed_fire.date.with_day(day), place: "" }
      _ = fay.send(Server.facilitating.create(callout))
    }

    tab = gus.open_tab("/")
    expect tab.texts(css(".row-link")) == ["Fire 28", "Shed fire", "Fire 3"]
    expect tab.count(css(".account-prompt")) == 0
  })
}
