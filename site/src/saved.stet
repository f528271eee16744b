// A tale as the browser keeps it. The whole plan is saved, since a house with locked rooms can't be
// grown again from its brief alone.
import json { Json }
import ./brief { Brief }
import ./choices/fires { check_fires }
import ./choices/fit { fits }
import ./choices/place_checks { check_places }
import ./household { Resident }
import ./rules/house { is_relocked, reopen }
import ./rules/plan { Plan }
import ./tale { Tale }

pub data Saved { title: Text, brief: Brief, plan: Plan, names: Map<Resident, Text> }
pub Saved is Json

pub fn Saved.of(tale: Tale) -> Saved {
  Saved { title: tale.title, brief: tale.brief, plan: tale.house.plan(), names: tale.names }
}

// Gives none unless the text is a save that opens.
pub fn Saved.read(text: Str) -> Saved? {
  save = try json.try_decode<Saved>(text)
  if save.restore() is none { none } else { save }
}

// What was saved may have been damaged since, so its plan is checked again.
pub fn Saved.restore(self) -> Tale? {
  claim if result is some(tale) {
    tale.title == @title
      and (every it: Resident { (tale.names.get(it) else "") == (@names.get(it) else "") })
      and tale.brief == @brief
      and tale.house.stairs == @plan.stairs
      and tale.house.shaft == @plan.shaft
      and tale.house.rooms.size == @plan.rooms.size
      and (every i, room in @plan.rooms { is_relocked(room, tale.house.rooms[i], room.is_locked) })
  }

  var house = reopen(@plan) catch _ { return none }
  if not @matches_brief() { return none }

  house.renew_locks()
  check_places(@brief) catch _ { return none }
  if not fits(@brief.wishes, @brief.dials.height, house.rooms) { return none }
  check_fires(@brief.wishes, house.rooms) catch _ { return none }

  Tale.of(@title, @brief, house, @names)
}

fn Saved.matches_brief(self) -> Bool {
  listed = @brief.wishes.map(wish => (wish.id, Int(wish.kind)))
  built = @plan.rooms.filter_map(room => room.wish.map(id => (id, Int(room.kind))))
  Set.of(listed.map(it => it.0)).size == listed.size and listed.sorted() == built.sorted()
}
