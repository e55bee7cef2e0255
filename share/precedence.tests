import ./events { exactly }

// The log has the first two events, and not the others.
fn four_events() -> Precedence {
  Precedence([
    Event { id: 1, label: "Paged", logged_at: exactly(100) },
    Event { id: 2, label: "On scene", logged_at: exactly(200) },
    Event { id: 3, label: "Water on" },
    Event { id: 4, label: "Roof falls" },
  ])
}

test "a chain joins the log to what has been accepted, in whichever order that came" {
  var known = four_events()
  known.accept(Statement { earlier: 2, later: 3, support: 5 })
  expect not known.reaches(0, 3)
  known.accept(Statement { earlier: 1, later: 2, support: 4 })
  chain = known.chain(0, 3) else panic("it's settled")
  expect chain.map(link => link.basis) == [:radio_log, :memory(4), :memory(5)]
  expect strength(chain) == 4 and not known.reaches(3, 0)
}

test "a shorter chain replaces a longer one only if it's as strong" {
  var known = four_events()
  known.accept(Statement { earlier: 1, later: 2, support: 3 })
  known.accept(Statement { earlier: 2, later: 3, support: 3 })
  (support, length) = each((3, 1), (2, 2))
  known.accept(Statement { earlier: 1, later: 3, support })
  expect known.chain(1, 3)?.size == length
}
