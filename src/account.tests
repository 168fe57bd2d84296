// Scenes get the clerk from `signed_in`, and councillors from people.tests.
import test_tabs { BrowserTab, css, open_tab }
import server/scenarios { Checkpoint, TestClient, anonymous, as_user, becomes_true, last_as_reply }
import ./main { play }
import ./people { councillor }

// Returns the code in the newest mail to them, which starts with that or with a link that ends in
// it.
pub fn mailed_code(name: Str, since: Checkpoint) -> Text {
  to_them: Text = "MAIL {name.lower_ascii()}@example.com"
  expect becomes_true(20s, () => not since.outgoing_calls(to_them).is_empty())
  line = copy last_as_reply(since.outgoing_calls(to_them)).body.lines()[0]
  Text(line.cut('#').1 else line)
}

// The settings in `play` add a clerk, who is `signed_in("clerk")`.
pub fn signed_in(name: Str) -> TestClient {
  signing_in = Server.account.sign_in("{name.lower_ascii()}@example.com", "a-password")
  as_user(name).with_login(anonymous().post_call(signing_in))
}

pub fn sign_in_by_form(tab: BrowserTab, name: Str, password: Str) {
  tab.type("Email", "{name.lower_ascii()}@example.com")
  tab.type("Password", password)
  tab.click("Sign in")
}

test "signing in takes the right password, which its owner can change" with scenarios, test_tabs {
  play(() => {
    (_, tab) = (councillor("ann"), open_tab("/account"))
    sign_in_by_form(tab, "ann", "a-wrong-one")
    expect tab.is_visible("Those details don't match an account.")
    sign_in_by_form(tab, "ann", "a-password")
    tab.visit("/account")
    tab.type("Current password", "a-password")
    tab.type("New password", "another-password")
    tab.click("Change password")
    expect tab.is_visible("Your password has been changed.")
  })
}

test "nobody can make themselves an account" with scenarios {
  play(() => {
    joining = `{"name":"Mal","email":"mal@example.com","password":"a-password"}`
    expect anonymous().post("/_calls/account/join", joining).status() >= 400
    expect anonymous().send(Server.account.sign_in("mal@example.com", "a-password")) fails _
  })
}

test "the first clerk gives their own name" with scenarios, test_tabs {
  play(() => {
    tab = signed_in("clerk").open_tab("/account")
    tab.type("Your name", "Margaret Pym")
    tab.click("Save name")
    expect tab.has_text(css(".shell > header"), "Margaret Pym")
  })
}

// A name is all that a byline or a working note says of its author.
test "nobody can take the name of someone else on the council" with scenarios {
  play(() => {
    (ann, _, clerk) = (councillor("Ann"), councillor("Bo"), signed_in("clerk"))
    for taken in ["Bo", "The clerk", " the  Clerk"] {
      expect ann.send(Server.account.rename(Edit.of("Ann", taken))) fails e and e.kind is :invalid
    }

    expect clerk.send(Server.account.rename(Edit.of("The clerk", "Bo"))) fails e
      and e.kind is :invalid
    expect ann.send(Server.account.rename(Edit.of("Ann", "ANN"))) == "ANN"
    expect ann.send(Server.account.rename(Edit.of("ANN", "Bo Peep"))) == "Bo Peep"
  })
}
