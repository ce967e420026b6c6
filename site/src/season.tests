import ./phrase { spell }

test "each dinner's own coughs deliver its target, and its par is as designed" {
  dinners = invitations.map(invitation => invitation.dinner())
  for i, dinner in dinners {
    expect spell(dinner.party.relay(dinner.solution)) == invitations[i].target
  }

  expect dinners.map(dinner => dinner.par()) == [1, 2, 2, 2, 2, 3, 4, 3, 4, 3, 5, 4]
}
