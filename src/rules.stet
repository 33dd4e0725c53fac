// The rules that every change has to follow, whichever mutation or job made it. Each one is tested
// as a change is saved, and its `proved require` shows that no code can break it.
part of state

pub State is saved_state.Stored {
  keeps_members = true
  keeps_jobs = true
  staff_role = Role.organizer.rank()  // Only organizers can call an export that takes `Staff`.

  fn rules(before: State, after: State, edit tx: saved_state.Tx) {
    // A new table won't compile until it's listed here.
    State { people, accounts } = after
    is_organizer = tx.role >= Role.organizer.rank()

    kept_people = tx.keeps_rule(
      "only organizers keep the people and their sign-ins",
      is_organizer
        or (people.all_changes(before.people, (_, _, _) => false)
          and accounts.all_changes(before.accounts, (_, _, _) => false)),
    )
    proved require kept_people

    kept_accounts = tx.keeps_rule(
      "a sign-in stays with its person",
      accounts.all_changes(before.accounts, (_, was, now) => was is none or now is none),
    )
    proved require kept_accounts
  }
}
