// A case's class, who may take part in it: choosing them, and listing how far each has got.
import calls
import server/backend { Tx, User }
import ./access
import ./account
import ./roles { Role }
import ./state { Attempt, Class, State }

// ## Choosing it

spec fn may_choose(db: State, tx: Tx, user: User, case_id: Str) -> Bool {
  db.cases.row(case_id) is some(case)
    and case.lead_id == user.id
    and tx.role >= Role.lead.rank()
    and case.stage is not :closed
    and if case.deadline is some(deadline) { tx.now < deadline }
}

// Adds these people to the class, or removes them. If one is refused, they all are.
export mutation set_members(
  user: User,
  edit db: State,
  edit tx: Tx,
  case_id: Text,
  people: List<Text>,
  are_in: Bool,
) {
  claim succeeds
    == (may_choose(old db, tx, user, case_id) and every id in people {
      if are_in {
        id != user.id and (old db).names.row(id) is not none
      } else {
        (old db).attempts.row((case_id, id)) is none
      }
    })

  claim if succeeds {
    every id: Text {
      db.is_in_class(case_id, id)
        == if people.has(id) { are_in } else { (old db).is_in_class(case_id, id) }
    }
  }

  var class = access.class_to_change(db, user, case_id, tx)
  if are_in {
    if people.has(user.id) {
      fail calls.invalid("You lead this case, so you can't be in its class.")
    }

    if not people.all(id => db.names.has(id)) {
      fail calls.invalid(
        "Someone you chose has no account or invitation. It may have been withdrawn."
      )
    }

    class.chosen.extend(people)
  } else {
    if people.first_where(id => db.attempts.has((case_id, id))) is some(id) {
      fail calls.invalid("{account.name_of(db, id)} has started a report, and so can't be removed.")
    }

    class.chosen.retain(id => not people.has(id))
  }

  db.classes.put(case_id, class)
}

// ## Who is in it

pub type Status = not_started | working | handed_in

// Someone in a class, whether or not they have started.
pub data Member { key id: Text, name: Text, status: Status }

// The page gets this from `reports.roster`. It's empty for anyone but the lead and an admin who
// could close the case.
pub fn roster(user: User, db: State, case_id: Text) -> List<Member> {
  claim if succeeds and not result.is_empty() {
    db.cases.row(case_id) is some(case)
      and (case.lead_id == user.id
        or (user.role >= Role.admin.rank() and db.attempts.row((case_id, user.id)) is none))
  }

  claim if succeeds {
    every person in result { has_status(db, case_id, person) }
  }

  claim if db.cases.row(case_id)?.lead_id == user.id {
    succeeds and every id: Text {
      result.any(person => person.id == id)
        == (db.attempts.row((case_id, id)) is not none
          or (db.is_in_class(case_id, id) and db.names.row(id) is not none))
    }
  }

  access.roster(db, user, case_id).map(id => Member {
    id,
    name: account.name_of(db, id),
    status: status_of(db.attempts.get((case_id, id))),
  })
}

spec fn has_status(db: State, case_id: Str, person: Member) -> Bool {
  is_handed_in = db.attempts.row((case_id, person.id))?.is_handed_in
  match person.status {
    :not_started => is_handed_in is none
    :working => is_handed_in == false
    :handed_in => is_handed_in == true
  }
}

fn status_of(attempt: Attempt?) -> Status {
  started = attempt else return :not_started
  if started.is_handed_in { :handed_in } else { :working }
}
