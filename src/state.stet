// What the server saves. Rows are held in memory, and each change is synced to a log on disk before
// the reply is sent. rules.stet says which changes are allowed.
part rules

import server/members
import server/saved_state
import server/store
import ./roles { Role }

// A form shows the message that follows each `where`.
pub type Name = Text
  where not it.is_blank() and it.char_count() <= 60, "Enter a name of up to 60 characters."

// Anyone who has a page in the book. Most visitors have no account.
pub data Person { name: Name, is_away: Bool = false }

pub data AccountIndexes { person: store.Index<Text> }

pub AccountIndexes is store.Indexes<Text, Text> {
  fn add_keys(edit self, _account_id: Text, person_id: Text) { @person.add_unique(person_id) }
}

pub type State {
  pub people: store.Table<Text, Person> = store.Table(),  // by id

  // The id of each account's person, by the account's id.
  pub accounts: store.Table<Text, Text, store.InMemory, AccountIndexes> = store.Table(),
}

pub State is store.Tables

pub fn State.account_of(self, person_id: Str) -> Text? {
  (account_id, _) = try @accounts.find(it => it.person, person_id)
  account_id
}

pub const database = saved_state.Database<State>.new()

// Users sign in with an email address that they've shown is theirs. Their session is in a cookie.
pub const store_options: saved_state.Options = saved_state.Options {
  members: members.Options {
    token_transport: :cookie,
    names: :confirmed_emails,
    top_role: Role.organizer.rank(),  // An organizer who leaves can be removed by another.
  },
}
