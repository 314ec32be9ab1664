// What a host does: address a post, send it, release it and take it down.
import calls { Seen }
import server/backend { After, Tx, User }
import server/private_rows { Private }
import ./access
import ./addressee { Addressee }
import ./audience { Group, readers_for }
import ./audience_rules { is_addressed }
import ./calling_off { hosts_a_gathering }
import ./gathering { zone_names }
import ./ids { random_id }
import ./kinship { Relative }
import ./membership
import ./notices
import ./person { PersonId }
import ./post { is_held, Post, Spokesperson, Words }
import ./spokespeople { can_speak_for, check_can_speak_for }
import ./state { database, State }
import ./tree { Tree }

// Those who have an account but can't sign in, for either reason. Any relative may host, so any may
// ask. It's not part of Addressee, since a query that takes `db` can't read the accounts.
export query locked_out(_: User) -> List<PersonId> {
  db = database.state()
  database.members()
    .list().items
    .filter(member => membership.standing_of(member) != :joined)
    .filter_map(member => db.places.get(member.id))
    .sorted()
}

// Each group takes a search of the tree, so a caller can't send any number of them.
pub type Groups = List<Group> where it.size <= 50, "Choose at most 50 groups."

// `left_out` has those who won't get the news, though it's addressed to their descendants.
pub data Preview {
  elders: List<Addressee>,
  spokespeople: List<Addressee>,
  readers: List<Addressee>,
  left_out: List<Relative>,
}

export query preview(
  user: User,
  db: State,
  groups: Groups,
  elders: List<PersonId>,
  spokespeople: List<PersonId> = [],
) -> Preview {
  claim if succeeds {
    every id: PersonId {
      result.left_out.any(warned => warned.id == id)
        == ((groups.has(:around(:descendants, id))
            or groups.has(:around(:descendants_and_spouses, id)))
          and db.people.row(id)?.is_late == false
          and db.places.row(user.id) != id
          and not elders.has(id)
          and not spokespeople.has(id)
          and not is_addressed(db.family_tree(), groups, id))
    }
  }

  (kin, host) = (access.family(db, user), access.place(db, user))
  readers = readers_for(kin.tree, groups, host)
  ancestors = Set.of(groups.filter_map(audience.ancestor_of)).keys()
  prove every id: PersonId {
    ancestors.has(id)
      == (groups.has(:around(:descendants, id))
        or groups.has(:around(:descendants_and_spouses, id)))
  }

  left_out = ancestors.filter(id => {
    kin.tree.life_of(id) is :living
      and id != host
      and not elders.has(id)
      and not spokespeople.has(id)
      and not readers.has(id)
  })

  Preview {
    elders: Set.of(elders).map(id => Addressee(db, kin, id)),
    spokespeople: Set.of(spokespeople).map(id => Addressee(db, kin, id)),
    readers: readers.map(id => Addressee(db, kin, id)),
    left_out: kin.relatives(left_out),
  }
}

// `previewed` is who the host was told would get the post. The tree may have changed since.
pub data Address {
  groups: Groups,
  previewed: List<PersonId>,
  elders: List<PersonId>,
  spokespeople: Map<PersonId, PersonId> = Map(),  // by elder
}

export mutation publish(_: User, address: Address, words: Words) -> After<NewPost, Text> {
  claim if succeeds {
    result.value.address == address and result.value.words == words
  }

  After(NewPost { id: random_id(), address, words })
}

data NewPost { id: Text, address: Address, words: Words }

NewPost is backend.Change {
  fn save(self, user: User, edit db: State, edit tx: Tx) -> Text {
    claim notices.mailings() <= 1

    // The post waits for each elder whom its host named, and is for just the people they were
    // shown.
    claim if succeeds {
      db.posts.row(result) is some(saved)
        and saved.says(@words)
        and saved.groups == @address.groups
        and every id: PersonId {
          saved.elders.has(id) == @address.elders.has(id)
            and saved.spokesperson_of(id) == @address.spokespeople.get(id)
            and saved.readers.has(id) == @address.previewed.has(id)
        }
    }

    claim if succeeds {
      every elder, id in @address.spokespeople { can_speak_for(db, id, elder) }
    }

    host = access.place(db, user)
    check_address(db.family_tree(), @address, host)
    if @words.gathering is some(gathering) { gathering.check_is_ahead(tx.now) }
    var spokespeople = Map<PersonId, Spokesperson>()
    for elder, id in @address.spokespeople {
      invariant every other: PersonId {
        spokespeople.get(other)?.id
          == if _rest.has(other) { none } else { @address.spokespeople.get(other) }
      }

      invariant every other, named in spokespeople {
        @address.elders.has(other) and can_speak_for(db, named.id, other)
      }

      if not @address.elders.has(elder) {
        fail calls.invalid("Only an elder can have a spokesperson.")
      }

      check_can_speak_for(db, id, elder)
      spokespeople[elder] = Spokesperson { id, since: tx.now }
    }

    post = Post {
      host,
      words: Private(@id, @words),
      groups: @address.groups,
      readers: Set.of(@address.previewed),
      elders: Set.of(@address.elders),
      posted_at: tx.now,
      spokespeople,
    }

    db.add_post(@id, post)
    notices.send_for(db, edit tx, @id, none)
    @id
  }
}

fn check_address(tree: Tree, address: Address, host: PersonId) {
  if address.previewed != readers_for(tree, address.groups, host) {
    fail calls.invalid(
      "The people in that audience have just changed. Check who will get this, and send it again."
    )
  }

  if address.previewed.is_empty() {
    fail calls.invalid("Choose an audience that has someone in it besides you.")
  }

  for elder in address.elders {
    if elder == host {
      fail calls.invalid("You can't be an elder for your own news.")
    }

    if tree.life_of(elder) != :living {
      fail calls.invalid("{tree.person(elder).name} can no longer be named as an elder.")
    }
  }
}

// If the last elder has acknowledged it meanwhile, it's out already, as the host wanted.
export mutation release(user: User, edit db: State, edit tx: Tx, id: Text, seen: Seen<Words>) {
  claim notices.mailings() <= 1
  claim if succeeds {
    db.posts.row(id) is some(saved) and not is_held(saved) and saved.says(seen.value)
  }

  open = access.post_to_host(db, user, id)
  seen.check_unchanged(open.words)
  if open.post.is_out() { return }
  db.release_post(id, tx.now)
  notices.send_for(db, edit tx, id, open.post)
}

export mutation take_down(user: User, edit db: State, edit tx: Tx, id: Text, seen: Seen<Words>) {
  // The guests are told that it's off just when its host takes down a gathering that hasn't begun.
  claim before notices.send_for_call_off(after, _, post_id, post) {
    post_id == id
      and hosts_a_gathering(old db, user, id, post, old tx.now)
      and after.posts.row(id) is none
  }

  claim notices.mailings() <= 1
  claim if succeeds {
    (notices.send_for_call_off called) == seen.value.gathers_after(old tx.now)
  }

  open = access.post_to_host(db, user, id)
  seen.check_unchanged(open.words)
  db.remove_post(id)
  if open.words.gathers_after(tx.now) { notices.send_for_call_off(db, edit tx, id, open.post) }
}

export query time_zones(_: User) -> List<Text> { zone_names() }
