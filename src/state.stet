// What the server saves, and the rules that every change has to follow. access.stet says who may
// see what.
import server/members
import server/private_rows { Private }
import server/saved_state
import server/store
import ./kitchen { Kitchen }

// A form shows the message that follows each `where`.
pub type UserName = Text
  where not it.is_blank() and it.char_count() <= 60, "Enter a name of up to 60 characters."

// A kitchen goes by its cook's user id, which is also the owner of its private rows.
pub type State {
  pub names: store.Table<Text, UserName> = store.Table(),  // by user id
  pub kitchens: store.Table<Text, Private<Kitchen>> = store.Table(),
}

pub State is store.Tables

pub const database = saved_state.Database<State>.new()

// Users sign in with an email address that they've shown is theirs. Their session is in a cookie.
pub const store_options: saved_state.Options = saved_state.Options {
  members: members.Options { token_transport: :cookie, names: :confirmed_emails },
}

pub State is saved_state.Stored {
  keeps_members = true
  keeps_jobs = true

  // This runs after every change, and nothing is saved if a rule is broken. Each `proved require`
  // shows that no mutation breaks that rule, including any that's added later.
  fn rules(before: State, after: State, edit tx: saved_state.Tx) {
    State { names, kitchens } = after

    only_own_name = names.all_changes(before.names, (user_id, _, _) => user_id == tx.user_id)
    tx.guard_rule("nobody sets someone else's name", only_own_name)

    only_insiders = kitchens.all_changes(before.kitchens, (cook_id, _, stored) => {
      cook_id == tx.user_id and stored?.owner == cook_id
    })

    kept_only_insiders =
      tx.keeps_rule("nobody changes a kitchen that they don't belong to", only_insiders)
    proved require kept_only_insiders

    only_cook_accepts = kitchens.all_changes(before.kitchens, (cook_id, old_row, new_row) => {
      reader = private_rows.read_as(cook_id)
      cook_id == tx.user_id or new_row?.read(reader)?.normal == old_row?.read(reader)?.normal
    })

    kept_only_cook_accepts = tx.keeps_rule("only the cook changes what's normal", only_cook_accepts)
    proved require kept_only_cook_accepts
  }
}

pub fn State.name_of(self, user_id: Str) -> Text { @names.get(user_id) else "" }

pub fn State.save_kitchen(edit self, cook_id: Str, take kitchen: Kitchen) {
  @kitchens.put(cook_id, Private(cook_id, kitchen))
}
