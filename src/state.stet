// What the server saves, and the rules that every change has to follow. access.stet says who may
// see what.
import calls
import server/members
import server/private_rows { Private }
import server/saved_state
import server/store
import ./kitchen { Kitchen }
import ./kitchen_rules
import ./names { has_distinct_spellings }

// A form shows the message that follows each `where`.
pub type UserName = Text
  where not it.is_blank() and it.char_count() <= 60, "Enter a name of up to 60 characters."

// The address has been confirmed by a mailed code, and is in lower case.
pub data Account { name: UserName, email: Text }

// A helper or a housemate whom the cook has let in.
pub data Member { since: Moment }

pub data Invitation { expires: Moment }

pub data Entry { at: Moment, sentence: Text }

// How many history entries an account caused on the last day that it caused any. See `day_of`.
pub data Tally { day: Int, entries: Int }

// The history is in memory and is never removed, so no account may fill it.
pub const max_entries_a_day = 2000

pub data ByPerson { person: store.Index<Text> }

pub ByPerson is store.Indexes<(Text, Text), Member> {
  fn add_keys(edit self, key: (Text, Text), _member: Member) { @person.add(key.1) }
}

pub data ByAddress { address: store.Index<Text> }

pub ByAddress is store.Indexes<(Text, Text), Invitation> {
  fn add_keys(edit self, key: (Text, Text), _invitation: Invitation) { @address.add(key.1) }
}

// A kitchen goes by its cook's user id, which is also the owner of its private rows.
pub type State {
  pub accounts: store.Table<Text, Account> = store.Table(),  // by user id
  pub kitchens: store.Table<Text, Private<Kitchen>> = store.Table(),

  // By kitchen and user id.
  pub memberships: store.Table<(Text, Text), Member, store.InMemory, ByPerson> = store.Table(),

  // By kitchen and email address.
  pub invitations: store.Table<(Text, Text), Invitation, store.InMemory, ByAddress> = store.Table(),

  // By kitchen and an id that sorts by time.
  pub history: store.Table<(Text, Text), Private<Entry>> = store.Table(),

  pub tallies: store.Table<Text, Tally> = store.Table(),  // by user id
}

pub State is store.Tables

pub const database = saved_state.Database<State>.new()

// Users sign in with an email address that they've shown is theirs. Their session is in a cookie.
pub const store_options: saved_state.Options = saved_state.Options {
  members: members.Options { token_transport: :cookie, names: :confirmed_emails },
}

pub State is saved_state.Stored {
  keeps_members = true
  keeps_jobs = true

  // This runs after every change, and nothing is saved if a rule is broken. Each `proved require`
  // below shows that no mutation breaks that rule, including any that's added later.
  fn rules(before: State, after: State, edit tx: saved_state.Tx) {
    // A new table won't compile until it's listed here. Give it rules below.
    State { accounts: _, kitchens: _, memberships: _, invitations: _, history: _, tallies: _ } =
      after

    guard_people(before, after, edit tx)
    guard_normal(before, after, edit tx)
    guard_names_and_feels(before, after, edit tx)
    guard_visits(before, after, edit tx)
    guard_requests(before, after, edit tx)
    guard_history(before, after, edit tx)

    // Soundness has no guard, which would read every container of twenty reports at each change.
    // This line has to stay here, since only a function that has a `proved require` of its own
    // passes its helpers' on to the mutations.
    if not tx.skips_proof {
      proved require if before.is_sound() { after.is_sound() }
    }
  }
}

pub spec fn State.is_sound(self) -> Bool {
  every cook_id: Text {
    if @kitchens.row(cook_id)?.read(private_rows.read_as(cook_id)) is some(kitchen) {
      kitchen.is_sound()
    }
  }
}

pub proof fn new_state_is_sound() { claim State {}.is_sound() }

pub fn State.name_of(self, user_id: Str) -> Text { @accounts.get(user_id)?.name else "" }

pub fn State.email_of(self, user_id: Str) -> Text { @accounts.get(user_id)?.email else "" }

pub fn State.save_kitchen(edit self, cook_id: Str, take kitchen: Kitchen) {
  @kitchens.put(cook_id, Private(cook_id, kitchen))
}

// Numbers the calendar days in UTC. With `time.date`, the rules' proofs run out of steps.
fn day_of(now: Moment) -> Int { now.ms().floor_div(24h.ms()) }

pub fn State.entries_today(self, user_id: Str, now: Moment) -> Int {
  tally = @tallies.get(user_id) else return 0
  if tally.day == day_of(now) { tally.entries } else { 0 }
}

// Adds a sentence, addressed to the cook, to her history, or fails at the user's daily limit.
// `is_ending` is for the end of a visit or a membership, which no limit may stop. Those can't fill
// the history, since each began with an entry that was within the limit.
pub fn State.tell_cook(
  edit self,
  edit tx: saved_state.Tx,
  cook_id: Str,
  sentence: Str,
  is_ending: Bool = false,
) {
  entries = @entries_today(tx.user_id, tx.now) + 1
  if is_ending {
    tx.allow_when_full()
  } else if entries > max_entries_a_day {
    fail calls.invalid("That's a lot for one day. Try again tomorrow.")
  }

  @history.insert((cook_id, tx.new_id()), Private(cook_id, Entry { at: tx.now, sentence }))
  @tallies.put(tx.user_id, Tally { day: day_of(tx.now), entries })
}

// ## Rules about who belongs

fn guard_people(before: State, after: State, edit tx: saved_state.Tx) {
  only_own_account = after.accounts.all_changes(before.accounts, (id, old_account, _) => {
    id == tx.user_id and old_account is none
  })

  tx.guard_rule("an account is made by its owner, and keeps its address", only_own_account)

  only_cook_invites = after.invitations.all_changes(
    before.invitations,
    ((cook_id, email), _, invitation) => {
      cook_id == tx.user_id or (invitation is none and email == before.email_of(tx.user_id))
    },
  )

  kept_only_cook_invites = tx.keeps_rule("only the cook invites people", only_cook_invites)
  proved require kept_only_cook_invites

  only_invited = after.memberships.all_changes(
    before.memberships,
    ((cook_id, user_id), _, member) => {
      if member is none { return tx.user_id == cook_id or tx.user_id == user_id }
      invitation = before.invitations.get((cook_id, before.email_of(user_id))) else return false
      tx.user_id == user_id and tx.now < invitation.expires
    },
  )

  kept_only_invited = tx.keeps_rule(
    "people come in by an open invitation, and only they or the cook can end that",
    only_invited,
  )
  proved require kept_only_invited

  only_insiders = after.kitchens.all_changes(before.kitchens, (cook_id, _, stored) => {
    stored?.owner == cook_id
      and (cook_id == tx.user_id or before.memberships.has((cook_id, tx.user_id)))
  })

  kept_only_insiders =
    tx.keeps_rule("nobody changes a kitchen that they don't belong to", only_insiders)
  proved require kept_only_insiders
}

// ## Rules about what's normal

fn guard_normal(before: State, after: State, edit tx: saved_state.Tx) {
  normal_stays = visitor_keeps(before, after, tx.user_id, (was, now) => now.normal == was.normal)
  kept_normal_stays = tx.keeps_rule("only the cook changes what's normal", normal_stays)
  proved require kept_normal_stays

  // The cook accepts a revision, so a later change mustn't slip into one that she was shown.
  past_stays = each_kitchen_keeps(before, after, (_, was, now) => now.follows(was))
  kept_past_stays = tx.keeps_rule("a revision always stands for the same shelves", past_stays)
  proved require kept_past_stays

  unaccepted_stay = each_kitchen_keeps(before, after, (cook_id, was, now) => {
    if kitchen_rules.keeps_unaccepted(was, now) { return true }
    if kitchen_rules.shelf_acceptance_entry(was, now) is some(entry) {
      if tells_cook(before, after, cook_id, entry) { return true }
    }

    kitchen_rules.is_acceptance(was, now)
      and tells_cook(before, after, cook_id, "You accepted the shelves as normal.")
  })

  // Its proof needs the kitchens to be sound, so this one is guarded and proved in two steps.
  tx.guard_rule("a reported change only becomes normal by her acceptance", unaccepted_stay)
  if not tx.skips_proof {
    proved require if before.is_sound() { unaccepted_stay }
  }
}

// ## Rules about names and feels

fn guard_names_and_feels(before: State, after: State, edit tx: saved_state.Tx) {
  // A visitor mustn't hide a mix-up by making the two feel different, or share a name.
  notes_stay = visitor_keeps(before, after, tx.user_id, (was, now) => {
    now.current == was.current or kitchen_rules.keeps_descriptions(was, now)
  })

  kept_notes_stay =
    tx.keeps_rule("only the cook changes her shelves, or a name or a feel", notes_stay)
  proved require kept_notes_stay

  // Nor can they end her note, or settle a doubt, by replacing the container that it's about.
  groups_stay = visitor_keeps(before, after, tx.user_id, (was, now) => {
    now.current == was.current or kitchen_rules.keeps_groups(was, now)
  })

  kept_groups_stay =
    tx.keeps_rule("a visitor's replacement stays in its group, or is in doubt", groups_stay)
  proved require kept_groups_stay

  // A proof starts from any rows at all, so this lets off a kitchen that already broke it.
  spellings_differ = all_kitchen_changes(before, after, (_, old_kitchen, new_kitchen) => {
    now = new_kitchen else return true
    has_distinct_spellings(now.current)
      or (old_kitchen is some(was) and not has_distinct_spellings(was.current))
  })

  kept_spellings_differ = tx.keeps_rule("no two containers share a name", spellings_differ)
  proved require kept_spellings_differ

  // That goes by spelling, since a kitchen may have been saved with two that only sound the same.
  no_twins = each_kitchen_keeps(before, after, (_, was, now) => {
    now.current == was.current or kitchen_rules.adds_no_twins(was, now)
  })

  kept_no_twins = tx.keeps_rule("no two names come to sound the same", no_twins)
  proved require kept_no_twins

  no_commas = each_kitchen_keeps(before, after, (_, was, now) => {
    now.current == was.current or kitchen_rules.adds_no_comma(was, now)
  })

  kept_no_commas = tx.keeps_rule("no name with a comma is added", no_commas)
  proved require kept_no_commas
}

// ## Rules about visits

fn guard_visits(before: State, after: State, edit tx: saved_state.Tx) {
  others_stay = visitor_keeps(before, after, tx.user_id, (was, now) => {
    was.visits.all((id, _) => id == tx.user_id or now.visits.has(id))
  })

  kept_others_stay = tx.keeps_rule("only its visitor or the cook ends a visit", others_stay)
  proved require kept_others_stay

  is_named = visitor_keeps(before, after, tx.user_id, (was, now) => {
    now.current == was.current or now.changes_by(tx.user_id).size > was.changes_by(tx.user_id).size
  })

  kept_is_named =
    tx.keeps_rule("whoever changes the shelves has it listed in their visit", is_named)
  proved require kept_is_named

  lists_stay = each_kitchen_keeps(before, after, (_, was, now) => {
    now.visits == was.visits or kitchen_rules.keeps_open_visits(was, now, tx.user_id)
  })

  kept_lists_stay = tx.keeps_rule("an open visit only grows, by its visitor's changes", lists_stay)
  proved require kept_lists_stay

  // A rule can't tell which mutation ran, so this goes by what the cook is told.
  endings_are_told = each_kitchen_keeps(before, after, (cook_id, was, now) => {
    was.visits.all((id, visit) => {
      if now.visits.has(id) { return true }
      ending = if cook_id == tx.user_id {
        kitchen_rules.crossing_off_entry(visit)
      } else {
        kitchen_rules.checking_out_entry(before.name_of(id), visit)
      }

      tells_cook(before, after, cook_id, ending)
    })
  })

  kept_endings_are_told =
    tx.keeps_rule("a visit ends by a true check-out or a crossing off", endings_are_told)
  proved require kept_endings_are_told
}

// ## Rules about requests

fn guard_requests(before: State, after: State, edit tx: saved_state.Tx) {
  requests_stand = each_kitchen_keeps(before, after, (cook_id, was, now) => {
    if cook_id == tx.user_id and kitchen_rules.request_entry(was, now) is some(entry) {
      if tells_cook(before, after, cook_id, entry) { return true }
    }

    now.requests == was.requests or kitchen_rules.keeps_requests(was, now)
  })

  kept_requests_stand = tx.keeps_rule("only the cook makes or withdraws a request", requests_stand)
  proved require kept_requests_stand

  requests_end =
    each_kitchen_keeps(before, after, (_, was, now) => kitchen_rules.ends_met_requests(was, now))
  kept_requests_end = tx.keeps_rule("a request ends once its shelf is in order", requests_end)
  proved require kept_requests_end
}

// ## Rules about the history

fn guard_history(before: State, after: State, edit tx: saved_state.Tx) {
  history_is_fixed = after.history.all_old_rows(before.history, _ => false)
  kept_history_is_fixed = tx.keeps_rule("the history is never changed", history_is_fixed)
  proved require kept_history_is_fixed

  added = after.history.size() - before.history.size()
  caused = after.entries_today(tx.user_id, tx.now)
  is_counted = caused == before.entries_today(tx.user_id, tx.now) + added
    and after.tallies.all_changes(before.tallies, (id, _, _) => id == tx.user_id)
  kept_is_counted = tx.keeps_rule("an entry counts toward its author's day", is_counted)
  proved require kept_is_counted

  within_limit =
    added == 0 or caused <= max_entries_a_day or (added == 1 and ends_a_stay(before, after))
  kept_within_limit =
    tx.keeps_rule("past the daily limit, an entry only ends a visit or a membership", within_limit)
  proved require kept_within_limit
}

// Whether this change has ended someone's visit or their membership.
fn ends_a_stay(before: State, after: State) -> Bool {
  not after.memberships.all_changes(before.memberships, (_, _, member) => member is not none)
    or not each_kitchen_keeps(
      before,
      after,
      (_, was, now) => was.visits.all((id, _) => now.visits.has(id)),
    )
}

// ## What the rules share

// Whether `rule` holds of each kitchen that has changed. It's given the cook's id, and the kitchen
// before and after, each of which is none if there's no row or the row isn't hers.
fn all_kitchen_changes(
  before: State,
  after: State,
  rule: fn(Str, read Kitchen?, read Kitchen?) -> Bool,
) -> Bool {
  after.kitchens.all_changes(before.kitchens, (cook_id, old_row, new_row) => {
    reader = private_rows.read_as(cook_id)
    rule(cook_id, old_row?.read(reader), new_row?.read(reader))
  })
}

// The same for each kitchen that was already there.
fn each_kitchen_keeps(
  before: State,
  after: State,
  rule: fn(Str, Kitchen, Kitchen) -> Bool,
) -> Bool {
  all_kitchen_changes(before, after, (cook_id, old_kitchen, new_kitchen) => {
    was = old_kitchen else return true
    new_kitchen is some(now) and rule(cook_id, was, now)
  })
}

// The same for each kitchen whose cook isn't this user.
fn visitor_keeps(
  before: State,
  after: State,
  user_id: Str,
  rule: fn(Kitchen, Kitchen) -> Bool,
) -> Bool {
  all_kitchen_changes(before, after, (cook_id, old_kitchen, new_kitchen) => {
    cook_id == user_id or (old_kitchen is some(was) and new_kitchen is some(now) and rule(was, now))
  })
}

// Whether this change has added that sentence to her history.
fn tells_cook(before: State, after: State, cook_id: Str, sentence: Str) -> Bool {
  not after.history.all_changes(before.history, (key, _, new_row) => {
    key.0 != cook_id or new_row?.read(private_rows.read_as(cook_id))?.sentence != sentence
  })
}
