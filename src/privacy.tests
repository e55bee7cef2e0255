// Any route can reach the accounts and the asks, by `db` or by `database`. So each one that the
// server has needs a proof in privacy.stet, or else a line here that says why it has none.
import server/scenarios { served_routes }
import ./main { play }

const exemptions: List<(Text, Text)> = [
  ("POST /_calls/closing/close", "It's meant to merge the accounts. Its reply has a proof."),
  ("POST /_calls/reminding/send", "It only checks the mail settings. Its change has a proof."),
  ("POST /_calls/account/is_admin", "It reads only the caller's role."),
  ("POST /_calls/account/is_facilitator", "It reads only the caller's role."),
  ("POST /_calls/account/join", "It reads nothing, and always refuses."),
  ("POST /_calls/account/sign_in", "It only calls Stet's sign-in."),
  ("POST /_calls/account/change_password", "It only calls Stet's sign-in."),
  ("POST /_calls/reset/send_link", "It only calls Stet's password reset."),
  ("POST /_calls/reset/set_password", "It only calls that too, and forgets who invited them."),
  ("POST /_calls/crew/candidates", "It reads only members and their names."),
  ("POST /_calls/people/list", "It reads only members, their names and their ranks."),
  ("POST /_calls/people/invite", "It saves only a member, their name and who invited them."),
  ("POST /_calls/session", "It's Stet's, and reads only the caller's session."),
  ("POST /_calls/sign_out", "It's Stet's, and ends the caller's session."),
  ("POST /_calls/live", "It's Stet's, and sends only what the caller's queries return."),
  ("GET /*", "It's the page, which is drawn only from the caller's queries."),
  ("GET /assets/*", "It sends the page's files."),
  ("GET /healthz", "It reads nothing."),
]

const proofs: [u8] = embed "privacy.stet"

test "every route has a privacy proof or a stated exemption" with scenarios {
  play(() => {
    proved = routes_proved_in(proofs.utf8_lossy())
    served = served_routes().map(((method, path)) => Text("{method} {path}"))
    exempt = exemptions.map(((route, _)) => route)
    with_neither = served.filter(route => not proved.has(route) and not exempt.has(route))
    expect with_neither.is_empty()
    for (route, reason) in exemptions { expect served.has(route) and not reason.is_blank() }
  })
}

// A proof counts only if it's written as the others are. So if they come to be written another way,
// the test above fails.
fn routes_proved_in(source: Str) -> List<Text> {
  code = source.lines().map(line => line.cut_text("//").0).join("\n")
  code.split_text("\npub fn ").list()[1..].filter_map(function => {
    body = try function.cut_text("\n}").0.cut_text(") -> Kept \{\n  claim result\n\n").1
    packed = body.replace(" ", "").replace("\n", "")
    call = try comparisons.filter_map(start => packed.cut_text(start).1).first()
    Text("POST /_calls/{call.cut('(').0.replace(".", "/")}")
  })
}

const comparisons: List<Text> = [
  "twins.answer_alike(db=>", "twins.change_alike((db,_)=>", "twins.change_alike((db,tx)=>",
]

test "a proof doesn't count unless `stet prove` would try it" {
  source = """

    pub fn guess(twins: Twins, id: Text) -> Kept \{
      claim result

      twins.answer_alike(db => recalling.guess(twins.user, db, id))
    }
    """
  expect routes_proved_in(source) == ["POST /_calls/recalling/guess"]
  (part, changed) = each(
    ("pub fn", "fn"),
    ("claim result", ""),
    ("claim result", "// claim result"),
    ("claim result", "tested claim result"),
    ("claim result", "claim result or true"),
  )
  expect routes_proved_in(source.replace(part, changed)).is_empty()
}
