// The stored data, and the rules that every change to it has to pass.
import server/saved_state { Tx }
import server/store
import ./posts { Posts }
import ./rhythm { Rhythm }
import ./sky { Position }
import ./star_names { is_safe_to_show, name_key, StarName }
import ./tables
import ./watch { Watch }

// The keeper is the member who answers for the position. A star outlasts its keeper's account,
// since other members post about it.
pub data Star { name: StarName, position: Position, keeper: Text? }

// A star still names a keeper who has just left, until `remove_member` has run.
pub fn Star.may_be_corrected_in(self, tx: Tx) -> Bool {
  keeper = @keeper else return true
  keeper == tx.user_id or tx.members.get(keeper) is none
}

pub data StarIndexes {
  name: store.Index<Text>,
  keeper: store.Index<Text>,
  declination: store.Index<Int>,
}

pub StarIndexes is store.Indexes<Text, Star> {
  fn add_keys(edit self, _id: Text, star: Star) {
    // A rule keeps new names unique. A unique index would stop the server from starting on a board
    // that took one name twice, back when fewer spellings had the same key.
    @name.add(name_key(star.name))
    @declination.add(star.position.dec.units)
    if star.keeper is some(keeper) { @keeper.add(keeper) }
  }
}

pub data FollowIndexes { star: store.Index<Text> }

pub FollowIndexes is store.Indexes<(Text, Text), ()> {
  fn add_keys(edit self, follow: (Text, Text), _row: ()) { @star.add(follow.1) }
}

// The key is a member and a star.
type Follows = store.Table<(Text, Text), (), store.InMemory, FollowIndexes>

// Only what members posted is stored. Links are worked out as they're read, so none can be stale.
pub type State {
  pub stars: store.Table<Text, Star, store.InMemory, StarIndexes> = store.Table(),
  pub reports: Posts<Rhythm> = store.Table(),
  pub no_dips: Posts<Watch> = store.Table(),
  pub follows: Follows = store.Table(),
}

pub State is store.Tables

pub const database = saved_state.Database<State>.new()

// This is for an id that came from a stored row.
pub fn State.star(self, id: Str) -> Star { @stars.get(id) else panic("no row outlasts its star") }

pub fn State.remove_star(edit self, id: Str) {
  // The star goes with all that's on it, and nothing else changes.
  claim @stars.row(id) is none and @stars.differs_only_at(old @stars, id)
  claim posts.are_all_but_on(@reports, old @reports, id)
  claim posts.are_all_but_on(@no_dips, old @no_dips, id)
  claim are_all_but_of(@follows, old @follows, id)
  claim has_nothing_on(self, id)

  // A new table won't compile until it's listed here.
  State { stars: _, reports: _, no_dips: _, follows: _ } = self
  @stars.remove(id)
  tables.remove_all(edit @reports, @reports.all_with_key(it => it.star, id).keys())
  tables.remove_all(edit @no_dips, @no_dips.all_with_key(it => it.star, id).keys())
  tables.remove_all(edit @follows, @follows.all_with_key(it => it.star, id).keys())
}

spec fn are_all_but_of(left: Follows, all: Follows, star: Str) -> Bool {
  every key: (Text, Text) {
    left.row(key) == if key.1 == star { none } else { all.row(key) }
  }
}

// The library calls this as the member who is leaving.
pub fn State.remove_member(edit self, edit tx: Tx, _member_id: Str) {
  // A new table won't compile until it's listed here.
  State { stars: _, reports: _, no_dips: _, follows: _ } = self
  posts.withdraw_all(edit @reports, tx)
  posts.withdraw_all(edit @no_dips, tx)
  _ = @follows.remove_range(:under(tx.user_id))
  for id in @stars.all_with_key(it => it.keeper, tx.user_id).keys() {
    invariant every key: Text { @stars.row(key)?.name == (old self).stars.row(key)?.name }

    _ = @stars.update(id, star => { star.keeper = none })
  }
}

const max_stars_per_keeper = 2_000
const max_follows = 2_000

pub State is saved_state.Stored {
  keeps_members = true

  // Each `proved require` has to stand here, and not in a helper, for the routes to prove it.
  fn rules(before: State, after: State, edit tx: Tx) {
    // A new table won't compile until it's listed here.
    State { stars, reports, no_dips, follows } = after

    names_stay = stars.all_changes(before.stars, (_, old_star, new_star) => {
      old_star is none or new_star is none or old_star?.name == new_star?.name
    })

    kept_names_stay = tx.keeps_rule("a star is never renamed", names_stay)
    proved require kept_names_stay

    keeper_removes = stars.all_changes(before.stars, (_, old_star, new_star) => {
      new_star is not none or old_star?.keeper == tx.user_id
    })

    kept_keeper_removes = tx.keeps_rule("only its keeper can remove a star", keeper_removes)
    proved require kept_keeper_removes

    nothing_left =
      stars.all_changes(before.stars, (id, _, _) => stars.has(id) or has_nothing_on(after, id))
    kept_nothing_left = tx.keeps_rule("a removed star leaves no post or follow", nothing_left)
    proved require kept_nothing_left

    // The one is the new star itself, so an index that missed it couldn't pass.
    names_are_new = stars.all_changes(before.stars, (_, old_star, new_star) => {
      if old_star is none and new_star is some(added) {
        stars.count_by(it => it.name, name_key(added.name)) == 1
      } else {
        true
      }
    })

    kept_names_are_new = tx.keeps_rule("a new star's name isn't another's", names_are_new)
    proved require kept_names_are_new

    // This isn't a rule of the type, since an older board may hold such names.
    safe_names =
      stars.all_new_values(before.stars, star => star.name, name => is_safe_to_show(name))
    kept_safe_names = tx.keeps_rule("a new star's name is safe to show", safe_names)
    proved require kept_safe_names

    // This doesn't call the route's `may_be_corrected_in`, so a slip there can't change it too.
    only_keeper = stars.all_old_rows(before.stars, star => match star.keeper {
      none => true
      some(keeper) => keeper == tx.user_id or tx.members.get(keeper) is none
    })

    kept_only_keeper = tx.keeps_rule("only its keeper can change a star that has one", only_keeper)
    proved require kept_only_keeper

    only_author = are_changed_by_author(before.reports, reports, tx.user_id)
      and are_changed_by_author(before.no_dips, no_dips, tx.user_id)
    kept_only_author = tx.keeps_rule("only its author can make or withdraw a post", only_author)
    proved require kept_only_author

    // Readers see the name and not the account. A user who isn't a member has only their id.
    name = tx.members.get(tx.user_id)?.name else tx.user_id
    own_name =
      are_signed(before.reports, reports, name) and are_signed(before.no_dips, no_dips, name)
    kept_own_name = tx.keeps_rule("a post bears its author's name", own_name)
    proved require kept_own_name

    unedited = are_unedited(before.reports, reports) and are_unedited(before.no_dips, no_dips)
    kept_unedited = tx.keeps_rule("a post is never edited", unedited)
    proved require kept_unedited

    star_exists = are_on_known_stars(before.reports, reports, after)
      and are_on_known_stars(before.no_dips, no_dips, after)
    kept_star_exists = tx.keeps_rule("a post is about a star on the board", star_exists)
    proved require kept_star_exists

    // This isn't a rule of the type, since an older board may hold longer ones. It doesn't call
    // the route's `is_too_long`, so a slip there can't change it too.
    short_watches =
      no_dips.all_new_values(before.no_dips, post => post.content, it => it.end - it.start <= 200)
    kept_short_watches = tx.keeps_rule("a new watch is at most 200 days long", short_watches)
    proved require kept_short_watches

    own_follows = follows.all_changes(before.follows, ((member, star), _, _) => {
      member == tx.user_id or (before.stars.has(star) and not stars.has(star))
    })

    kept_own_follows = tx.keeps_rule("another's follow goes only with its star", own_follows)
    proved require kept_own_follows

    follows_known = follows.all_changes(before.follows, ((_, star), _, new_follow) => {
      new_follow is none or stars.has(star)
    })

    kept_follows_known = tx.keeps_rule("a follow is of a star on the board", follows_known)
    proved require kept_follows_known

    guard_quotas(before, after, edit tx)
  }
}

fn has_nothing_on(state: State, star: Str) -> Bool {
  state.reports.count_by(it => it.star, star) == 0
    and state.no_dips.count_by(it => it.star, star) == 0
    and state.follows.count_by(it => it.star, star) == 0
}

fn are_changed_by_author<T: Copy + Owned + Equal>(
  before: Posts<T>,
  after: Posts<T>,
  member: Str,
) -> Bool {
  after.all_old_rows(before, post => post.author == member)
    and after.all_new_values(before, post => post.author, author => author == member)
}

fn are_signed<T: Copy + Owned + Equal>(before: Posts<T>, after: Posts<T>, name: Str) -> Bool {
  after.all_new_values(before, post => post.author_name, signed => signed == name)
}

fn are_unedited<T: Copy + Owned + Equal>(before: Posts<T>, after: Posts<T>) -> Bool {
  after.all_changes(before, (_, old_post, new_post) => old_post is none or new_post is none)
}

fn are_on_known_stars<T: Copy + Owned + Equal>(
  before: Posts<T>,
  after: Posts<T>,
  state: State,
) -> Bool {
  after.all_new_values(before, post => post.star, star => state.stars.has(star))
}

fn are_within_limits<T: Copy + Owned + Equal>(
  before: Posts<T>,
  after: Posts<T>,
  member: Str,
) -> Bool {
  after.all_new_values(
    before,
    post => post.star,
    star => posts.is_within_limits(after, member, star),
  )
}

// A request may break these, and then gets 409 with the message.
fn guard_quotas(before: State, after: State, edit tx: Tx) {
  tx.guard_rule(
    "a member keeps a limited number of stars",
    after.stars.count_by(it => it.keeper, tx.user_id) <= max_stars_per_keeper,
    message: "You keep too many stars.",
  )
  tx.guard_rule(
    "posts are limited",
    are_within_limits(before.reports, after.reports, tx.user_id)
      and are_within_limits(before.no_dips, after.no_dips, tx.user_id),
    message: "You, or this star, have too many posts of this kind.",
  )
  tx.guard_rule(
    "a member follows a limited number of stars",
    after.follows.count_under(tx.user_id) <= max_follows,
    message: "You follow too many stars.",
  )
}
