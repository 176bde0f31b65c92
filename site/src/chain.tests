import ./samples { Visits, lone_mouse, make_visit }

test "a chain leads by whole knots to a branch, from each kite that's up" (visits: Visits) {
  var grown = lone_mouse()
  for visit in visits { make_visit(edit grown, visit) }

  for number, kite in grown.kites {
    var reached = Hold.kite(number)
    for link in links_from(grown.knots, number) {
      ends = [Hold.kite(link.knot.kite), link.knot.hold]
      expect grown.knots.has(link.knot)
      expect ends == [reached, link.to] or ends == [link.to, reached]
      reached = link.to
    }

    expect (reached is :branch(_)) == kite.is_up()
  }
}
