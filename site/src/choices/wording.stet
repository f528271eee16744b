// Puts the choices, and the reasons for refusing them, into words.
import unicode
import ../brief { Wish }
import ../describe { listed }
import ../spaces
import ../tale { Tale }
import ./clashes { Clash, Reason }

// What a listed room goes by. It has a number if another shares its name.
pub data Label { name: Text, number: Int? = none }

pub fn Label.text(self) -> Text {
  if @number is some(number) { "{@name} {number}" } else { @name }
}

// The label of each entry, by its id. A number is skipped if a room was named with it by hand.
pub fn labels_of(tale: Tale) -> Map<Int, Label> {
  names = tale.brief.wishes.map(wish => tale.entry_name(wish))
  keys = names.map(name => key_of(name))
  var labels = Map<Int, Label>(), last_numbers = Map<Text, Int>()
  for i, wish in tale.brief.wishes {
    var label = Label { name: names[i] }
    if keys.count(key => key == keys[i]) > 1 {
      edit number = last_numbers.get_or_insert(keys[i], 0)
      number += 1
      while keys.has("{keys[i]} {number}") { number += 1 }
      label.number = number
    }

    labels[wish.id] = label
  }

  labels
}

// Names that look alike on the page have the same key.
fn key_of(name: Str) -> Text { spaces.as_drawn(unicode.name_key(name)) }

fn label_of(id: Int, labels: Map<Int, Label>) -> Label {
  labels.get(id) else panic("a place names only listed rooms")
}

// A line of what a row says was asked. `name` is a neighbor's, which the row may shorten.
pub data Line { before: Text, name: Text = "", after: Text = "" }

fn Line.add(edit self, words: Str) {
  if @name.is_empty() { @before.add(words) } else { @after.add(words) }
}

// As in "Ground floor, right wing, next to Library, with a fireplace". A neighbor begins a line, so
// that where the lines break never depends on a name.
pub fn summary(wish: Wish, labels: Map<Int, Label>) -> List<Line> {
  var lines = List<Line>()
  for phrase in phrases(wish, labels) {
    if lines.is_empty() {
      lines.push(Line { ..phrase, before: capitalized(phrase.before) })
    } else {
      edit last = lines[lines.size - 1]
      last.add(", ")
      if phrase.name.is_empty() { last.add(phrase.before) } else { lines.push(phrase) }
    }
  }

  lines
}

// There's one for each choice that was made, in lower case.
fn phrases(wish: Wish, labels: Map<Int, Label>) -> List<Line> {
  var said = List<Line>()
  if wish.place.storey is some(storey) { said.push(Line { before: storey.title.lower_ascii() }) }
  if wish.place.wing is some(wing) { said.push(Line { before: "{wing.name} wing" }) }
  if wish.place.next_to is some(id) {
    Label { name, number } = label_of(id, labels)
    said.push(Line { before: "next to ", name, after: number.map(it => " {it}") else "" })
  }

  if wish.fireplace is some(fire) {
    said.push(Line { before: if fire == :yes { "with a fireplace" } else { "no fireplace" } })
  }

  said
}

fn capitalized(words: Str) -> Text { words[..1].upper_ascii() + words[1..] }

pub fn refusal(clash: Clash, labels: Map<Int, Label>) -> Text {
  "That won’t work for {listed(clash.ids.map(id => label_of(id, labels).text()))}. {why(clash.reason)}"
}

table why(reason: Reason) -> Str {
  :missing_floor       => "The house would be too low to have the floor that you asked for."
  :out_of_cellar       => "A crypt or wine cellar has to be in the cellar, with all its neighbors."
  :shaft_on_one_floor  => "The dumbwaiter needs the kitchen and dining room on different floors."
  :shaft_across_wings  => "The dumbwaiter needs the kitchen and dining room in the same wing."
  :shaft_in_turret     => "The kitchen and dining room can’t be asked into a turret."
  :split_floors        => "Neighbors have to be on the same floor."
  :split_wings         => "Neighbors have to be in the same wing."
  :three_neighbors     => "A room has only two sides, so it can’t have three neighbors."
  :ring                => "Neighbors stand in a row, and can’t form a ring."
  :turret_neighbor     => "A room in a turret can’t have a neighbor."
  :too_many_in_turrets => "Only four rooms can be asked into turrets."
  :locked              => "A locked room would have to move. Try unlocking it."
  :no_space            => "The locked rooms leave no space for that. Try unlocking one."
  :kitchen_range       => "The kitchen always has its range."
  :locked_hearth       => "A locked room can’t gain or lose a fireplace. Try unlocking it."
  :no_hearth           => "Stairs or the dumbwaiter leave no space for a fireplace. Rebuild, and ask again."
  :unwanted_fire       => "It would still have a fireplace."
}
