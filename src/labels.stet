// The labels that tell one series from another.

pub data Label { name: Text, value: Text }

// A set of labels. They're kept in order of name, so two sets are equal, and hash alike, whatever
// order they were written in.
pub type Labels { pub readonly items: List<Label> }
  claim every i in 1..@items.size { @items[i - 1].name < @items[i].name }

Labels is Equal

// Returns none if two of the labels have the same name.
pub fn Labels.of(take items: List<Label>) -> Labels? {
  claim (result is not none) == (old items).all_distinct(label => label.name)
  claim if result is some(labels) { is_permutation(labels.items, old items) }

  items.sort_with(by_name)
  for i in 1..items.size {
    if items[i - 1].name == items[i].name { return none }
  }

  prove every i in 0..items.size {
    every j in 0..i { items[j].name < items[i].name }
  }

  Labels { items }
}

fn by_name(a: Label, b: Label) -> Bool { a.name < b.name }

// Returns the value of the label with this name.
pub fn Labels.get(self, name: Str) -> Str? {
  from self

  claim (result is none) == every label in @items { label.name != name }
  claim every label in @items { label.name != name or result == label.value }

  label = try @items.first_where(label => label.name == name)
  label.value
}

// Removes the label with this name, and returns its value.
pub fn Labels.remove(edit self, name: Str) -> Text? {
  claim every label: Label {
    @items.has(label) == ((old @items).has(label) and label.name != name)
  }

  at = try @items.find_where(label => label.name == name)
  @items.remove(at).value
}

// Returns just the labels that have one of these names.
internal fn Labels.only(self, names: Set<Str>) -> Labels {
  Labels { items: @items.filter(label => names.has(label.name)) }
}

// Returns the labels that have none of these names. It only borrows them, which is much faster.
internal fn Labels.except(self, names: Set<Str>) -> List<read Label> {
  from self

  claim result == key_of(self, names)

  var others = List<read Label>()
  for label in @items {
    if not names.has(label.name) { others.push(label) }
  }

  others
}

// What a series is matched by.
pub spec fn key_of(labels: Labels, ignored: Set<Str>) -> [Label] {
  opaque

  claim if ignored.is_empty() { result == labels.items }

  labels.items.filter(label => not ignored.has(label.name))
}

// Prints the labels as they'd appear in a line, as in {code="200",path="/a"}. Control characters
// other than a newline stay raw, since a line has no escape for them.
Labels is Shown {
  fn text(self) -> Text {
    pairs = @items.map(label => "{label.name}=\"{escaped(label.value)}\"")
    "\{{pairs.join(",")}}"
  }
}

fn escaped(value: Str) -> Text {
  value.replace(`\`, `\\`).replace(`"`, `\"`).replace("\n", `\n`)
}

// Two keys are equal just if the labels differ in none but the ignored names.
pub proof fn keys_compare_other_labels(a: Labels, b: Labels, ignored: Set<Str>) {
  claim (key_of(a, ignored) == key_of(b, ignored)) == every label: Label {
    ignored.has(label.name) or a.items.has(label) == b.items.has(label)
  }

  prove key_of(a, ignored) == a.items.filter(label => not ignored.has(label.name))
  prove key_of(b, ignored) == b.items.filter(label => not ignored.has(label.name))

  if every label: Label {
    ignored.has(label.name) or a.items.has(label) == b.items.has(label)
  } {
    same_members_sorted(key_of(a, ignored), key_of(b, ignored), by_name)
  }
}

// The same labels make the same set, in whatever order they're given.
pub proof fn order_is_ignored(a: List<Label>, b: List<Label>) {
  require is_permutation(a, b)

  claim Labels.of(a) == Labels.of(b)

  if Labels.of(a) is some(first) and Labels.of(b) is some(second) {
    permutation_sorted(first.items, second.items, by_name)
  }
}
