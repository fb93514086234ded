// The tests behind `State.rules`. Each compares the cave before a change with the cave after it.
part of state

fn keeps_wheels(before: State, after: State) -> Bool {
  after.floor.spots.size == after.lives.size()
    and after.floor.spots.all((wheel, _) => after.lives.has(wheel))
    and before.floor.spots.all(
      (wheel, _) => after.floor.spots.has(wheel) != after.finished.has(wheel)
    )
}

fn keeps_records(before: State, after: State) -> Bool {
  after.lives.all_changes(before.lives, (wheel, old_life, new_life) => {
    was = old_life else return true
    now = new_life else after.finished.get(wheel)?.life else return false
    now.culture == was.culture
      and now.made_on == was.made_on
      and now.days.first_items(was.days.size) == was.days
  })
}

fn judges_by_record(before: State, after: State) -> Bool {
  after.finished.all_changes(before.finished, (wheel, earlier, judged) => {
    FinishedWheel { owner, life, verdict } = judged else return true
    earlier is none
      and before.floor.spots.get(wheel)?.owner == owner
      and verdict.faults == grading.faults(life, verdict.style)
  })
}

fn keeps_promises(before: State, after: State) -> Bool {
  after.promises.all_changes(before.promises, (wheel, given, _) => {
    promise = given else return true
    verdict = after.finished.get(wheel)?.verdict else return false
    after.today == promise.fair_day
      and verdict.style == promise.style
      and verdict.outlet is :fair(_, _)
  })
}
