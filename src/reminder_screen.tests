// Sending a reminder from the page, and following its link.
import test_tabs { BrowserTab, css, open_tab }
import server/scenarios { becomes_true, checkpoint, wait }
import ./account { sign_in_by_form }
import ./brigade { Brigade, add_invitee, hand_in_all, with_crew_of_four, with_draft }
import ./inbox { mail_to, mailed }
import ./main { play }
import ./people { disable, invited }
import ./reminding { refusal_of, too_soon }

const button = "Send a reminder"
pub const on_its_way = "The reminder is on its way."

pub fn told(tab: BrowserTab) -> List<Text> { tab.texts(css(`.reminder-card [role="status"]`)) }

test "a facilitator is told that it's on its way, and the others see how long ago that was"
    with scenarios, test_tabs {
  play(() => {
    (Brigade { id, fay, ann, .. }, _) = with_crew_of_four()
    hand_in_all([ann], id)
    tab = fay.open_tab("/debriefs/{id}")
    gus_tab = invited("gus", :facilitator).0.open_tab("/debriefs/{id}")
    expect gus_tab.count(css(".reminder-card time")) == 0
    since = checkpoint()
    tab.set_network(each(:ok, :lost_reply(1)))
    tab.click(button)
    expect becomes_true(15s, () => told(tab) == [on_its_way])
    expect mailed(since) == ["bo", "cy", "di", "fay"] and tab.is_visible("1 of 4 handed in")

    wait(3m + 30s)
    expect gus_tab.texts(css(".reminder-card time")) == ["3 minutes ago"]
    gus_tab.click(button)
    expect gus_tab.has_text(css("body"), too_soon) and told(gus_tab).is_empty()
  })
}

test "a facilitator is told whom it can't reach, and keeps the names if they press again"
    with scenarios, test_tabs {
  play(() => {
    (Brigade { id, fay, .. }, _) = with_crew_of_four()
    add_invitee(fay, id, "ed")
    disable("di")
    tab = fay.open_tab("/debriefs/{id}")
    tab.click(button)
    named =
      "It can't reach di and ed, whether or not they've handed in. Ask an admin to sort that out."
    expect told(tab) == [on_its_way, named]
    wait(1s)  // The page drops a click on a button that has only just moved.
    tab.click(button)
    expect tab.has_text(css("body"), too_soon) and told(tab) == [named]
  })
}

test "only a facilitator has the button, and only while the debrief is open"
    with scenarios, test_tabs {
  play(() => {
    Brigade { id, fay, ann, bo, cy } = with_draft()
    tab = fay.open_tab("/debriefs/{id}")
    expect not tab.is_visible(button)
    brigade.open(fay, id)
    expect not ann.open_tab("/debriefs/{id}").is_visible(button)
    hand_in_all([ann, bo, cy], id)
    tab.reload()
    tab.click(button)
    expect tab.has_text(css("body"), "Every account is in") and told(tab).is_empty()
    brigade.close(fay, id)
    expect becomes_true(15s, () => tab.is_visible("Closed") and not tab.is_visible(button))
  })
}

test "a reminder's link leads to the member's account, once they've signed in"
    with scenarios, test_tabs {
  play(() => {
    (Brigade { id, fay, .. }, _) = with_crew_of_four()
    since = checkpoint()
    expect refusal_of(fay, id) is none and mailed(since).has("di")
    paths = mail_to("di", since)
      .lines()
      .filter_map(it => it.strip_prefix("https://app.example").map(path => Text(path)))
    tab = open_tab(paths[0])
    expect tab.is_visible("Sign in") and not tab.received_text().contains("Shed fire")
    sign_in_by_form(tab, "di", "a-password")
    expect tab.is_visible("Shed fire") and tab.is_visible("What came first?")
  })
}
