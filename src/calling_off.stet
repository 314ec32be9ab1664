// When a gathering can be called off. The claims of a take-down and of an edit both go by this.
import server/backend { User }
import ./post { Post, Words }
import ./state { State }

// `post` is saved under this id, the user is its host, and it has a gathering that hasn't begun.
pub spec fn hosts_a_gathering(db: State, user: User, id: Str, post: Post, now: Moment) -> Bool {
  db.posts.row(id) == post and db.places.row(user.id) == post.host and any words: Words {
    post.says(words) and words.gathers_at() is some(start) and now < start
  }
}
