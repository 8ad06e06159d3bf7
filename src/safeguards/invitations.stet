// The rules on inviting, seconding and joining.
part of safeguards

pub fn check_invitations(before: State, after: State, edit tx: Tx) {
  kept_old_mail_is_closed = tx.keeps_rule(
    "a new invitation closes the mail that came before it",
    old_mail_is_closed(before, after),
  )
  proved require kept_old_mail_is_closed

  kept_invited_for_a_week = tx.keeps_rule(
    "only a new invitation gives a seat more time, and that's a week",
    invited_for_a_week(before, after, tx),
  )
  proved require kept_invited_for_a_week

  kept_joined_in_time =
    tx.keeps_rule("a lapsed invitation opens no seat", joined_in_time(before, after, tx))
  proved require kept_joined_in_time

  kept_seconded_by_councilor = tx.keeps_rule(
    "only a joined councilor seconds, for themself, and only the invitation that a seat holds",
    seconded_by_councilor(before, after, tx),
  )
  proved require kept_seconded_by_councilor

  kept_rejoining_is_seconded = tx.keeps_rule(
    "a seat is only joined again once that's seconded, and the roll says by whom",
    rejoining_is_seconded(before, after),
  )
  proved require kept_rejoining_is_seconded
}

fn old_mail_is_closed(before: State, after: State) -> Bool {
  after.councilors.all_changes(before.councilors, (_, earlier, later) => {
    (some(was), some(seat)) = (earlier, later) else return true
    if seat.standing is :invited {
      before.comes_last(seat.invitation_id)
    } else {
      seat.invitation_id >= was.invitation_id
    }
  })
}

// A start may end an invitation early.
pub fn invited_for_a_week(before: State, after: State, tx: Tx) -> Bool {
  after.invited_until.all_changes(before.invited_until, (id, _, later) => {
    end = later else return access.may_be_a_start(tx)
    end == tx.now + invitations.lifetime
      and after.councilors.get(id) is some(seat)
      and seat.standing is :invited
      and before.councilors.get(id)?.invitation_id != seat.invitation_id
  })
}

fn joined_in_time(before: State, after: State, tx: Tx) -> Bool {
  after.councilors.all_changes(before.councilors, (id, earlier, later) => {
    was = earlier else return true
    later?.standing != :joined or not invitations.has_lapsed(before, id, was, tx.now)
  })
}

// So nobody can replace or remove a colleague's second code.
fn seconded_by_councilor(before: State, after: State, tx: Tx) -> Bool {
  after.second_codes.all_changes(before.second_codes, ((id, by), _, later) => {
    later is some(seconding)
      and by == tx.user_id
      and before.councilors.get(by)?.standing == :joined
      and before.councilors.get(id) is some(seat)
      and invitations.to_be_seconded(before, id, seat) == seconding.invitation
  })
}

// Nor can the clerk get round that by making a seat look new, or hide who seconded it.
fn rejoining_is_seconded(before: State, after: State) -> Bool {
  after.councilors.all_changes(before.councilors, (id, earlier, later) => {
    seat = later else return true
    was = earlier else return seat.seconded_by is none
    if was.has_ever_joined and not seat.has_ever_joined { return false }
    is_rejoining = was.has_ever_joined and was.standing != :joined and seat.standing == :joined
    if is_rejoining {
      seat.seconded_by is some(by) and invitations.seconding_of(before, id, by) is not none
    } else {
      seat.seconded_by == was.seconded_by
    }
  })
}
