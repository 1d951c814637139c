// Why the search overlooks no run of picks.
part of picks

// What stays the same throughout a search.
spec data Maze { signage: Signage, visit: Visit }

spec fn Maze.decision(self, stance: Stance, pick: Elevator?) -> Decision? {
  opaque

  decision_at(@signage, @visit, stance, pick)
}

// `path` has the stances from the entrance to here, and `untried` has the picks that are left at
// each. `searched` has the stances whose picks have all been tried, in the order that they were.
spec data Search {
  trails: List<Trail>,
  path: List<Stance>,
  untried: List<List<Elevator?>>,
  searched: List<Stance>,
}

spec fn Search.has_circle(self) -> Bool { @trails.any(trail => trail.trouble == :circle) }

// Whether a decision ends a trail that's been found, or leads to one of the first `count` stances
// that were searched. Once a circle is found, it may lead to any that the search has reached.
spec fn Search.covers(self, stance: Stance, decision: Decision?, count: Int) -> Bool {
  opaque

  match decision {
    none => @trails.any(trail => trail.end == stance.at and trail.trouble is none)
    some(:lost(reason)) => @trails.any(trail => trail.end == stance.at and trail.trouble == reason)
    some(:go(next)) => if @has_circle() {
      @searched.has(next.after()) or @path.has(next.after())
    } else {
      any i, it in @searched { i < count and it == next.after() }
    }
  }
}

spec fn Maze.is_searched(self, search: Search, i: Int) -> Bool {
  opaque

  stance = search.searched.get(i) else return false
  every pick: Elevator? { search.covers(stance, @decision(stance, pick), i) }
}

// Whether each pick at a stance on the path is covered, or is left to try, or is under way.
spec fn Maze.is_open(self, search: Search, i: Int) -> Bool {
  opaque

  0 <= i < search.path.size and i < search.untried.size and every pick: Elevator? {
    decision = @decision(search.path[i], pick)
    search.covers(search.path[i], decision, search.searched.size)
      or (any it in search.untried[i] { @decision(search.path[i], it) == decision })
      or (decision is some(:go(next))
        and i + 1 < search.path.size
        and search.path[i + 1] == next.after())
  }
}

spec fn Maze.is_on_course(self, search: Search) -> Bool {
  opaque

  search.path.first() == Stance { at: @visit.entrance }
    and (every i in 0..search.searched.size { @is_searched(search, i) })
    and every i in 0..search.path.size { @is_open(search, i) }
}

// Whether a search has kept all that it had found, and its path as far as `depth`.
spec fn Search.extends(self, before: Search, depth: Int) -> Bool {
  has_trails = every trail in before.trails {
    @trails.any(it => it.end == trail.end and it.trouble == trail.trouble)
  }

  has_searched = before.searched.size <= @searched.size
    and every i, stance in before.searched { @searched[i] == stance }
  has_path = 0 <= depth < min(@path.size, before.path.size)
    and every i in 0..=depth { @path[i] == before.path[i] }
  has_trails
    and has_searched
    and has_path
    and (every stance in before.path { @path.has(stance) or @searched.has(stance) })
    and @untried.size == @path.size
    and before.untried.size == before.path.size
    and every i in 0..depth {
      every pick in before.untried[i] { @untried[i].has(pick) }
    }
}

proof fn still_covers(before: Search, after: Search, depth: Int, count: Int, more: Int) {
  require after.extends(before, depth) and count <= more

  claim every stance: Stance {
    every decision: Decision? {
      if before.covers(stance, decision, count) { after.covers(stance, decision, more) }
    }
  }
}

// A turn of the search has to account only for the end of its path.
proof fn stays_on_course(maze: Maze, before: Search, after: Search, depth: Int) {
  require maze.is_on_course(before) and after.extends(before, depth)
  require every i in before.searched.size..after.searched.size { maze.is_searched(after, i) }
  require every i in depth..after.path.size { maze.is_open(after, i) }

  claim maze.is_on_course(after)

  prove every i in 0..before.searched.size { maze.is_searched(after, i) } by {
    still_covers(before, after, depth, i, i)
  }

  prove every i in 0..depth { maze.is_open(after, i) } by {
    prove maze.is_open(before, i)
    still_covers(before, after, depth, before.searched.size, after.searched.size)
  }
}

proof fn after_pick(maze: Maze, before: Search, after: Search, pick: Elevator?) {
  spec depth = before.path.size - 1
  spec decision = maze.decision(before.path[depth], pick)

  require maze.is_on_course(before) and after.extends(before, depth)
  require after.searched.size == before.searched.size
  require every it in before.untried[depth] { it == pick or after.untried[depth].has(it) }
  require if after.path.size == depth + 1 {
    after.covers(before.path[depth], decision, after.searched.size)
  } else {
    after.path.size == depth + 2
      and decision is some(:go(next))
      and after.path[depth + 1] == next.after()
      and maze.is_open(after, depth + 1)
  }

  claim maze.is_on_course(after)

  still_covers(before, after, depth, before.searched.size, after.searched.size)
  prove maze.is_open(before, depth)
  stays_on_course(maze, before, after, depth)
}

proof fn after_going_back(maze: Maze, before: Search, after: Search) {
  spec depth = before.path.size - 2
  spec count = before.searched.size

  require maze.is_on_course(before) and after.extends(before, depth)
  require after.path.size == depth + 1 and before.untried[depth + 1].is_empty()
  require every pick in before.untried[depth] { after.untried[depth].has(pick) }
  require after.searched.size == count + 1 and after.searched[count] == before.path[depth + 1]

  claim maze.is_on_course(after)

  prove maze.is_searched(after, count) by { still_covers(before, after, depth, count, count) }

  prove maze.is_open(after, depth) by {
    prove maze.is_open(before, depth)
    still_covers(before, after, depth, count, count + 1)
  }

  stays_on_course(maze, before, after, depth)
}

spec fn Maze.is_closed(self, search: Search) -> Bool {
  opaque

  search.path.is_empty()
    and search.searched.has(Stance { at: @visit.entrance })
    and every i in 0..search.searched.size { @is_searched(search, i) }
}

proof fn overlooks_nothing(maze: Maze, search: Search) {
  require maze.is_on_course(search)
  require search.path.size == 1 and search.untried.size == 1 and search.untried[0].is_empty()
  require every trail in search.trails { trail.visit == maze.visit }

  claim not search.trails.is_empty()
  claim has_every_ending(maze.signage, maze.visit, search.trails)

  whole = Search { ..search, path: [], searched: search.searched + search.path }

  prove every other: Trail {
    if other.visit == maze.visit and other.is_true_to(maze.signage) {
      search.trails.any(trail => end_alike(trail, other))
    }
  } by {
    finds_its_end(maze, whole, other)
  }
}

spec fn Search.rank(self, stance: Stance) -> Int { @searched.find(stance) else @searched.size }

proof fn descends(maze: Maze, search: Search, stance: Stance, pick: Elevator?) {
  require maze.is_closed(search) and search.searched.has(stance)

  claim search.covers(stance, maze.decision(stance, pick), search.rank(stance))
  claim if maze.decision(stance, pick) is some(:go(next)) {
    search.searched.has(next.after())
      and (search.has_circle() or search.rank(next.after()) < search.rank(stance))
  }
}

// Any walk stays among the searched stances. If no circle was found, each step is to one that was
// searched earlier, so none comes twice.
proof fn stays_searched(maze: Maze, search: Search, picks: Picks, steps: [Step], count: Int) {
  spec here = stance_after(maze.visit, steps, count)

  require maze.is_closed(search) and 0 <= count <= steps.size
  require follows_picks(maze.signage, maze.visit, picks, steps)

  claim search.searched.has(here)
  claim search.has_circle()
    or every i in 0..count { search.rank(here) <= search.rank(steps[i].after()) }

  if count > 0 {
    stays_searched(maze, search, picks, steps, count - 1)
    last = stance_after(maze.visit, steps, count - 1)
    descends(maze, search, last, pick_at(picks, last))
  }
}

proof fn finds_circle(maze: Maze, search: Search, picks: Picks, steps: [Step]) {
  require maze.is_closed(search)
  require goes_round(maze.signage, maze.visit, picks, steps)

  claim search.has_circle()

  stays_searched(maze, search, picks, steps, steps.size)
  last = stance_after(maze.visit, steps, steps.size)
  descends(maze, search, last, pick_at(picks, last))
}

proof fn finds_its_end(maze: Maze, search: Search, other: Trail) {
  require maze.is_closed(search) and every trail in search.trails { trail.visit == maze.visit }
  require other.visit == maze.visit and other.is_true_to(maze.signage)

  claim search.trails.any(trail => end_alike(trail, other))

  last = stance_after(maze.visit, other.steps, other.steps.size)
  stays_searched(maze, search, other.picks, other.steps, other.steps.size)
  descends(maze, search, last, pick_at(other.picks, last))
  prove every steps: List<Step> {
    if goes_round(maze.signage, maze.visit, other.picks, steps) { search.has_circle() }
  } by {
    finds_circle(maze, search, other.picks, steps)
  }
}
