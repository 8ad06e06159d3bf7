test "in old data, every seat has been joined unless it's still invited on its first invitation" {
  (standing, mail_after) = (each(Standing.all), each("", "an invitation's id"))
  is_first_invitation = standing is :invited and mail_after.is_empty()
  expect Councilor.upgrade(CouncilorV1 { name: "ann", standing, mail_after }) == Councilor {
    name: "ann",
    standing,
    invitation_id: mail_after,
    has_ever_joined: not is_first_invitation,
  }
}
