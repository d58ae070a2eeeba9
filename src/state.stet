// What the server saves, and the rules that every change has to follow.
import server/members
import server/saved_state
import server/store
import ./roles { Role }
import ./rows { Conference, Topic, UserName }

pub type State {
  // By user id. Show these to others, and not email addresses.
  pub names: store.Table<Text, UserName> = store.Table(),
  pub conference: Conference = Conference {},
  pub topics: store.Table<Text, Topic> = store.Table(),  // by id, oldest first
}

pub State is store.Tables

pub const database = saved_state.Database<State>.new()

// Users sign in with an email address that they've shown is theirs. Their session is in a cookie.
pub const store_options: saved_state.Options = saved_state.Options {
  members: members.Options {
    token_transport: :cookie,
    names: :confirmed_emails,
    top_role: Role.admin.rank(),  // So that an admin who leaves can be removed by another.
  },
}

pub State is saved_state.Stored {
  keeps_members = true
  keeps_jobs = true
  staff_role = Role.chair.rank()  // The lowest rank for an export that takes `Staff`.

  // How rows may change. This runs after every change, and nothing is saved if a rule is broken.
  // `stet prove` shows that no mutation breaks one that has a `proved require`.
  fn rules(before: State, after: State, edit tx: saved_state.Tx) {
    State { names, conference, topics } = after
    is_chair = tx.role >= Role.chair.rank()

    only_own_name = names.all_changes(before.names, (user_id, _, _) => user_id == tx.user_id)
    tx.guard_rule("only a chair can set someone else's name", only_own_name or is_chair)

    same_details = conference == before.conference
    kept_details = tx.keeps_rule("only a chair can change the details", same_details or is_chair)
    proved require kept_details

    same_topics = topics.all_changes(before.topics, (_, _, _) => false)
    kept_topics = tx.keeps_rule("only a chair can change the topics", same_topics or is_chair)
    proved require kept_topics
  }
}
