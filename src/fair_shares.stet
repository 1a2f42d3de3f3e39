// The rule by which a group's members share the workers' time evenly. The schedule applies it among
// teams, and again among each team's calls.

// The schedule is kept under a lock, where a panic would end the server.
must only panic explicitly

// The workers' time that a member has had, and how much of it went on its last replay.
pub type Share { used: Duration, last: Duration = 0s }

pub fn Share.charge(edit self, took: Duration) {
  @used += took
  @last = took
}

pub trait Member {
  get_share(self) -> Share
  set_share(edit self, share: Share)
}

// `level` is how much time a member would have had by now with an even share.
pub type Group<K: Key, M: Member> { pub members: Map<K, M> = Map(), level: Duration = 0s }

pub fn Group.new<K: Key, M: Member>() -> Group<K, M> { Group {} }

pub fn Group.newcomers_share(self) -> Share { Share { used: @level } }

// Returns whose turn it is, among those who want a worker. That's whoever has the fewest workers,
// and then whoever would have had the least time after one more replay, so a run of short replays
// goes ahead of a long one.
pub fn Group.next(self, is_ready: fn(M) -> Bool, workers: fn(K) -> Int) -> read M? {
  ranked = @members.filter_map((key, member) => {
    if not is_ready(member) { return none }
    share = member.get_share()
    Ranked { rank: (workers(key), share.used + share.last), member }
  })

  (try ranked.min_by(it => it.rank)).member
}

type Ranked<M> { rank: (Int, Duration), member: read M }

// Raises the level after a replay, whose time is shared among those who have a worker or want one.
pub fn Group.settle(edit self, took: Duration, is_ready: fn(M) -> Bool, workers: fn(K) -> Int) {
  busy = @members.count((key, member) => is_ready(member) or workers(key) > 0)
  even = @level + took / max(busy, 1)
  used = @members.filter_map((_, it) => if is_ready(it) { it.get_share().used } else { none })
  @level = max(even, used.min() else even)

  // A member who has no use for a worker can't save up its share for later.
  for _, edit member in @members {
    if is_ready(member) { continue }
    share = member.get_share()
    member.set_share(Share { ..share, used: max(share.used, @level) })
  }
}
