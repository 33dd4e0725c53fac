// What organizers do to other people's accounts. They can demote or disable each other, but nobody
// can change their own, so an organizer is always left.
//
// Nothing here sets a password, since whoever can do that can record steps as any mender. People
// choose their own, by a link that's mailed to them.
import calls
import server/backend { After, Request, Staff, Tx, User }
import server/members
import server/members { Members }
import server/password_reset
import ./access
import ./access { Viewer }
import ./account_mail
import ./coverage
import ./roles
import ./roles { Role }
import ./state { database, Name, Person, State }

// If the role went to whoever came first, a stranger could take over a new server. Starting it with
// a new ADMIN_EMAIL adds another organizer.
pub fn add_first_organizer() {
  members.add_admin_from_env_with(
    "ADMIN_EMAIL",
    "ADMIN_PASSWORD",
    database,
    Role.organizer.rank(),
    (draft, organizer) => {
      if draft.tx.role < Role.organizer.rank() { panic("this change is made as the organizer") }
      person_id = draft.tx.new_id()
      name = stand_in_name(draft.state, person_id)
      draft.state.people.insert(person_id, Person { name })
      draft.state.accounts.insert(organizer.id, person_id)
    },
  )
}

// What an organizer's page is called until they put in their own name.
fn stand_in_name(db: State, person_id: Str) -> Name {
  claim not db.has_namesake(person_id, result)

  var name: Name = "Organizer", number = 1
  while db.has_namesake(person_id, name) {
    number += 1
    name = "Organizer {number}"
  }

  name
}

pub data SignIn { email: Text, role: Role, is_invited: Bool, is_disabled: Bool, may_change: Bool }

export query of_person(staff: Staff, id: Text) -> SignIn? {
  member = try database.members().get(try database.state().account_of(id))
  SignIn {
    email: member.name,
    role: roles.with_rank(member.role),
    is_invited: member.invited,
    is_disabled: member.disabled,
    may_change: member.id != staff.id,
  }
}

// Why someone can't sign in.
pub type Obstacle = no_sign_in | link_unused | turned_off

pub data LockedOut { key id: Text, name: Text, reason: Obstacle }

// Everyone who counts toward coverage and can't sign in, by name.
export query locked_out(staff: Staff, request: Request) -> List<LockedOut> {
  sign_ins = database.members()
  database.read(
    request,
    db => menders_locked_out(db, access.viewer_for(db, User.of_staff(staff)), sign_ins),
  )
}

fn menders_locked_out(db: State, viewer: Viewer, sign_ins: Members) -> List<LockedOut> {
  claim succeeds == (viewer.standing is not :learner)
  claim if succeeds { result.all_distinct(it => it.id) }
  claim if succeeds {
    every it in result {
      obstacle_for(db, sign_ins, it.id) == it.reason
        and any skill_id: Text { coverage.part_in(db, it.id, skill_id) == :mender }
    }
  }

  // The café never counts on a mender who can't record without its organizers being told.
  claim if succeeds {
    every key: state.TrainingKey {
      if coverage.part_in(db, key.0, key.1) == :mender
          and obstacle_for(db, sign_ins, key.0) is not none {
        any it in result { it.id == key.0 }
      }
    }
  }

  covering = access.all_entries(db, viewer).filter(it => it.covers())
  prove every it in covering { coverage.part_in(db, it.person_id, it.skill_id) == :mender }
  prove every key: state.TrainingKey {
    coverage.part_in(db, key.0, key.1) != :mender or any it in covering { it.person_id == key.0 }
  }

  names = Map.of(covering, it => (copy it.person_id, copy it.person.name))
  var found = List<LockedOut>()
  for id, name in names {
    invariant found.all_distinct(it => it.id)
    invariant every it in found {
      names.has(it.id) and not _rest.has(it.id) and obstacle_for(db, sign_ins, it.id) == it.reason
    }

    invariant every done, _ in names {
      _rest.has(done)
        or obstacle_for(db, sign_ins, done) is none
        or any it in found { it.id == done }
    }

    if obstacle_for(db, sign_ins, id) is some(reason) { found.push(LockedOut { id, name, reason }) }
  }

  found
}

// A link is no use while its account is turned off, so that's the reason to give.
fn obstacle_for(db: State, sign_ins: Members, person_id: Str) -> Obstacle? {
  account_id = db.account_of(person_id) else return :no_sign_in
  member = sign_ins.get(account_id) else return :no_sign_in
  if member.disabled { :turned_off } else if member.invited { :link_unused } else { none }
}

// Makes an account for someone in the book, and mails them a link. Until they've used it, this can
// be called again for a new one. Checking the mail settings needs a port, which a transaction can't
// use, so NewSignIn's `save` is the transaction.
export mutation give(_: Staff, id: Text, email: Text) -> After<NewSignIn, ()> {
  account_mail.check_can_send()
  After(NewSignIn { person_id: id, email })
}

data NewSignIn { person_id: Text, email: Text }

NewSignIn is backend.Change {
  fn save(self, staff: Staff, edit db: State, edit tx: Tx) {
    person = access.person(db, access.author_of(db, tx), @person_id)
    if tx.members.by_name(@email) is some(holder) and db.accounts.get(holder.id) != @person_id {
      fail address_taken()
    }

    member = password_reset.invite(edit tx, @email, members.as_staff(staff), database)
    if db.account_of(@person_id) is some(account_id) {
      if account_id == member.id { return }
      fail calls.invalid("{person.name} already has a sign-in.")
    }

    if db.accounts.has(member.id) { fail address_taken() }
    db.accounts.insert(member.id, @person_id)
  }
}

fn address_taken() -> calls.CallError {
  calls.invalid("Someone else signs in with that address.", field: "email")
}

// Removes an account that has never been used, which ends its link and frees its address.
export mutation withdraw(staff: Staff, edit db: State, edit tx: Tx, id: Text) {
  account_id = find_account(db, id)
  members.withdraw_invitation(edit tx, account_id, members.as_staff(staff), database)
  db.accounts.remove(account_id)
}

export mutation set_role(staff: Staff, edit db: State, edit tx: Tx, id: Text, role: Role) {
  members.set_role(edit tx, find_account(db, id), role.rank(), members.as_staff(staff), database)
}

// For someone who has left. They're signed out and can't sign in, and their page stays.
export mutation set_disabled(
  staff: Staff,
  edit db: State,
  edit tx: Tx,
  id: Text,
  is_disabled: Bool,
) {
  account_id = find_account(db, id)
  if is_disabled {
    members.disable(edit tx, account_id, members.as_staff(staff), database)
    _ = db.people.update(id, person => { person.is_away = true })
  } else {
    members.enable(edit tx, account_id, members.as_staff(staff), database)
  }
}

fn find_account(db: State, person_id: Str) -> Text {
  db.account_of(person_id) else fail calls.not_found("That person has no sign-in.")
}
