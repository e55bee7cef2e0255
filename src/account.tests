// Signing in. Scenes get a new member from `invited`, in people.tests.
import test_tabs { BrowserTab, css, open_tab }
import server/scenarios { TestClient, anonymous, as_user, checkpoint }
import ./inbox { mailed }
import ./main { play }
import ./people { invited }

// The settings in `play` add an admin, who is `signed_in("admin")`.
pub fn signed_in(name: Str) -> TestClient {
  signing_in = Server.account.sign_in("{name}@example.com", "a-password")
  as_user(name).with_login(anonymous().post_call(signing_in))
}

pub fn sign_in_by_form(tab: BrowserTab, name: Str, password: Str) {
  tab.type("Email", "{name}@example.com")
  tab.type("Password", password)
  tab.click("Sign in")
}

test "signing in takes the right password, which its owner can change" with scenarios, test_tabs {
  play(() => {
    (_, tab) = (invited("ann"), open_tab("/"))
    sign_in_by_form(tab, "ann", "a-wrong-one")
    expect tab.is_visible("Those details don't match an account.")
    sign_in_by_form(tab, "ann", "a-password")
    tab.visit("/settings")
    tab.type("Current password", "a-password")
    tab.type("New password", "another-password")
    tab.click("Change password")
    expect tab.is_visible("Your password has been changed.")
  })
}

test "a visitor is told to ask for an invitation, and can't join without one"
    with scenarios, test_tabs {
  code: Text? = each(none, some("k7qm-2x9d-ht4b"))
  play(() => {
    (tab, admin, since) = (open_tab("/"), signed_in("admin"), checkpoint())
    expect tab.is_visible("New to the brigade? Ask an admin to invite you.")
    expect tab.texts(css("button, a")) == ["Sign in", "Forgot your password?"]

    joining = Server.account.join("bo", "bo@example.com", "a-password", code)
    expect anonymous().post_call(joining).status() == 403
    expect anonymous().send(joining) fails e and e.message == "You need an invitation to join."
    expect mailed(since).is_empty() and admin.send(Server.people.list()).size == 1
    expect anonymous().send(Server.account.sign_in("bo@example.com", "a-password")) fails _
  })
}

test "the first admin replaces their made-up name" with scenarios, test_tabs {
  play(() => {
    admin = signed_in("admin")
    tab = admin.open_tab("/settings")
    tab.type("Your name", "Ada Marsh")
    tab.click("Save name")
    expect admin.send(Server.account.my_name()) == "Ada Marsh"
  })
}
