// Compares what members are told with a plain list of every notice that they were ever due.
import ./floor { WheelId }
import ./play { new_cave, pass_nights, play, say }
import ./layout

type Member = ann | bo

data Due { to: Member, day: Int, text: Text, is_verdict: Bool }

type Offers = Int where 1 <= it <= 25
type Weeks = Int where 1 <= it <= 4
type Ending = left_open | accepted | declined | taken_back
type Step = offer(Member, Offers, Ending) | enter_fairs(Member, Weeks)
type Steps = List<Step> where it.size <= 10

fn make_wheel(edit cave: State, member: Member) -> WheelId {
  shelf = layout.all_shelves().first_where(each => cave.floor.wheel_on(each) is none)
    else panic("two members can't fill the cave")
  play(edit cave, member.name, ["make plain {shelf}"])
  cave.floor.wheel_on(shelf) else panic("it was just made")
}

// The wheel that a member offers. It stays until it's sold for them, at 60 days.
fn spare_wheel(edit cave: State, member: Member) -> WheelId {
  if cave.floor.wheels_of(member.name) is [wheel] { wheel } else { make_wheel(edit cave, member) }
}

fn make_offer(edit cave: State, edit due: List<Due>, from: Member, ending: Ending) {
  to: Member = if from is :ann { :bo } else { :ann }
  (mine, theirs) = (spare_wheel(edit cave, from), spare_wheel(edit cave, to))
  terms = say(edit cave, from.name, "swap {mine} {theirs}").lines()[0]
  (id, day) = (cave.floor.offers[cave.floor.offers.size - 1].id, cave.today)
  due.push(Due { to, day, text: "{terms} To agree, `accept {id}`.", is_verdict: false })

  if ending is :left_open { return }
  (speaker, hearer) = if ending is :taken_back { (from, to) } else { (to, from) }
  text = if ending is :accepted {
    "{speaker.name} accepted offer {id}. {say(edit cave, speaker.name, "accept {id}")}"
  } else {
    play(edit cave, speaker.name, ["decline {id}"])
    "{speaker.name} called off offer {id}."
  }

  due.push(Due { to: hearer, day, text, is_verdict: false })
}

// Promises three new wheels to the next fair, and waits for it.
fn enter_fair(edit cave: State, edit due: List<Due>, member: Member) {
  fair_day = cave.today / 7 * 7 + 7
  entries = List.filled_by(3, _ => make_wheel(edit cave, member))
  for wheel in entries {
    play(edit cave, member.name, ["promise {wheel} alpine {fair_day}"])
  }

  while cave.today < fair_day {
    dusk = copy cave.floor
    pass_nights(edit cave, 1)
    for to in Member.all {
      gone = dusk.wheels_of(to.name).filter(wheel => cave.finished.has(wheel))
      for wheel in gone.sorted_by(wheel => not entries.has(wheel)) {
        text = "{say(edit cave, to.name, "look {wheel}").lines()[0]} See `look {wheel}`."
        due.push(Due { to, day: cave.today, text, is_verdict: true })
      }
    }
  }
}

// Those of a member's notices that have fewer than twenty of their kind after them.
fn kept(due: [Due], member: Member) -> List<Due> {
  var latest = List<Due>()
  for each in reverse due {
    if each.to == member and latest.count(later => later.is_verdict == each.is_verdict) < 20 {
      latest.insert(0, each)
    }
  }

  latest
}

fn check_news(steps: [Step]) -> State {
  var cave = new_cave(), due = List<Due>()
  for member in Member.all { cave.pay(member.name, 10_000) }
  for step in steps {
    (seen, earlier) = (Member.all.map(member => bookmark(cave, member.name)), due.size)
    match step {
      :offer(from, count, ending) => for _ in 0..count {
        make_offer(edit cave, edit due, from, ending)
      }
      :enter_fairs(member, weeks) => for _ in 0..weeks { enter_fair(edit cave, edit due, member) }
    }

    for at, member in Member.all {
      lines = kept(due, member).map(each => "Day {each.day}: {each.text}")
      expect say(edit cave, member.name, "news")
        == if lines.is_empty() { "There's no news for you." } else { lines.join("\n") }

      heard = since(cave, member.name, seen[at])
      expect heard.lines().filter(line => not line.contains(" dawns.")).join("\n")
        == kept(due[earlier..], member).map(each => "* {each.text}").join("\n")
    }
  }

  cave
}

test "a member keeps their latest twenty verdicts and twenty other notices, in order" (
  steps: Steps,
) {
  _ = check_news(steps)
}

test "the twenty-first verdict pushes out the first, and no other notice" {
  flood = Step.offer(:bo, 25, :taken_back)
  month = Step.enter_fairs(:ann, 4)
  var cave = check_news([month, flood, month, month, flood, :enter_fairs(:bo, 1)])
  lines = say(edit cave, "ann", "news").lines()
  expect lines.size == 40 and lines.count(line => line.contains("sold at market")) == 1
}
