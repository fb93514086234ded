// What a connected member is told without asking.
import ./makers { Name }
import ./state { State }
import ./wording

// How much of the news one connection has sent.
pub data Bookmark { day: Int, notices: Int }

pub fn bookmark(state: State, maker: Name) -> Bookmark {
  Bookmark { day: state.today, notices: state.maker(maker).notices_sent }
}

// Each line begins with a star, so that it can't be taken for part of a reply.
pub fn since(state: State, maker: Name, seen: Bookmark) -> Text {
  var lines = List<Text>()
  if state.today != seen.day { lines.push(dawn(state, maker)) }
  lines += state.notices_after(maker, seen.notices).map(notice => notice.text)
  lines.map(line => "* {line}\n").join("")
}

fn dawn(state: State, maker: Name) -> Text {
  due = state.floor.wheels().filter(wheel => {
    is_in_their_care =
      state.floor.spots[wheel].owner == maker or state.terms(wheel)?.tender == maker
    is_in_their_care and state.life(wheel).wants_turning()
  })

  if due.is_empty() { return "Day {state.today} dawns." }
  "Day {state.today} dawns. Time to turn {wording.listed(due.map(wheel => "#{wheel}"))}."
}
