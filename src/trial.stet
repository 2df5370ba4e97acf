// A setting that a search is trying. It's changed in place, a link at a time.
import ./network { LinkId }

// `moved` is how many of its links differ from the search's start.
pub type Trial { pub readonly closed: List<Bool>, pub readonly moved: Int }

pub fn Trial.new(start: [Bool], take closed: List<Bool>) -> Trial {
  moved = differences(start, closed)
  Trial { closed, moved }
}

// The link has to be as it starts.
pub fn Trial.move(edit self, link: LinkId) {
  @closed[link] = not @closed[link]
  @moved += 1
}

pub fn Trial.move_back(edit self, link: LinkId) {
  @closed[link] = not @closed[link]
  @moved -= 1
}

// How many links differ between two settings.
pub fn differences(before: [Bool], after: [Bool]) -> Int {
  var count = 0
  for link, is_closed in after {
    if is_closed != before[link] { count += 1 }
  }

  count
}
