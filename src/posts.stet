// What every kind of post has in common: a star, an author and limits on how many there are.
import error
import server/saved_state { Tx }
import server/store

// Members can't change their names, so a post keeps its author's.
pub data Post<T> { star: Text, author: Text, author_name: Text, posted_at: Moment, content: T }

pub data PostIndexes<T> {
  star: store.Index<Text>,
  author: store.Index<Text>,
  author_and_star: store.Index<(Text, Text)>,
}

pub PostIndexes<T: Copy + Owned> is store.Indexes<Text, Post<T>> {
  fn add_keys(edit self, _id: Text, post: Post<T>) {
    @star.add(post.star)
    @author.add(post.author)
    @author_and_star.add((post.author, post.star))
  }
}

// Ids sort in the order of posting.
pub type Posts<T: Copy + Owned> = store.Table<Text, Post<T>, store.InMemory, PostIndexes<T>>

pub fn new<T: Owned>(tx: Tx, star: Str, take content: T) -> Post<T> {
  author = tx.members.get(tx.user_id) else panic("a post is made by a signed-in member")
  Post { star, author: tx.user_id, author_name: author.name, posted_at: tx.now, content }
}

pub fn withdraw<T: Copy + Owned>(edit posts: Posts<T>, tx: Tx, id: Str) {
  post = error.found(posts.get(id))
  if post.author != tx.user_id { fail error.forbidden("only its author can withdraw a post") }
  posts.remove(id)
}

pub fn withdraw_all<T: Copy + Owned>(edit posts: Posts<T>, tx: Tx) {
  for id in posts.all_with_key(it => it.author, tx.user_id).keys() { posts.remove(id) }
}

pub fn has_any_on<T: Copy + Owned>(posts: Posts<T>, star: Str) -> Bool {
  claim result == any id: Text { posts.row(id)?.star == star }

  posts.count_by(it => it.star, star) > 0
}

pub fn has_other_author<T: Copy + Owned>(posts: Posts<T>, star: Str, member: Str) -> Bool {
  claim result == any id: Text {
    posts.row(id) is some(post) and post.star == star and post.author != member
  }

  posts.all_with_key(it => it.star, star).values().any(post => post.author != member)
}

pub spec fn are_all_but_on<T: Copy + Owned + Equal>(
  left: Posts<T>,
  all: Posts<T>,
  star: Str,
) -> Bool {
  every id: Text {
    left.row(id) == if all.row(id)?.star == star { none } else { all.row(id) }
  }
}

// A star's posts are compared in pairs whenever it's read, which is why they're limited. One
// member's share of them is limited so that they can't shut the others out.
const max_per_star = 500
const max_per_author_and_star = 50
const max_per_author = 2_000

pub fn is_within_limits<T: Copy + Owned>(posts: Posts<T>, author: Str, star: Str) -> Bool {
  posts.count_by(it => it.star, star) <= max_per_star
    and posts.count_by(it => it.author_and_star, (author, star)) <= max_per_author_and_star
    and posts.count_by(it => it.author, author) <= max_per_author
}

// A post as the readers of its star see it.
pub data Entry<T> { id: Text, author_name: Text, posted_at: Moment, content: T }

pub fn entry<T: Copy + Owned>(id: Str, post: Post<T>) -> Entry<T> {
  Entry { id, author_name: post.author_name, posted_at: post.posted_at, content: post.content }
}

pub spec fn are_oldest_first<T>(entries: [Entry<T>]) -> Bool {
  every later in 0..entries.size {
    every earlier in 0..later { entries[earlier].id < entries[later].id }
  }
}

spec fn shows<T: Equal>(entry: Entry<T>, post: Post<T>) -> Bool {
  entry.author_name == post.author_name
    and entry.posted_at == post.posted_at
    and entry.content == post.content
}

// The entries are all of the star's posts and no others, oldest first.
pub spec fn are_all_on_star<T: Copy + Owned + Equal>(
  entries: [Entry<T>],
  posts: Posts<T>,
  star: Str,
) -> Bool {
  are_oldest_first(entries)
    and (every each in entries {
      posts.row(each.id) is some(post) and post.star == star and shows(each, post)
    })
    and every id: Text {
      if posts.row(id)?.star == star {
        any each in entries { each.id == id }
      }
    }
}

pub fn on_star<T: Copy + Owned + Equal>(posts: Posts<T>, star: Str) -> List<Entry<T>> {
  claim are_all_on_star(result, posts, star)

  posts.all_with_key(it => it.star, star).map(row => entry(row.key(), row.value()))
}

pub fn latest_id<T: Copy + Owned>(posts: Posts<T>, star: Str) -> Text? {
  posts.all_with_key(it => it.star, star).reversed().limit(1).keys().first()
}
