// The colors of thread.
part of state

pub fn State.set_color(edit self, name: Name, rgb: Rgb) {
  @colors.put(name, Color { rgb })
  if @colors.size() > max_colors { fail Rejection(:full, "the most is {max_colors} colors") }
}

pub fn State.remove_color(edit self, name: Name) {
  @check_color(name)
  for entry in @motifs.all() {
    if entry.value().has_color(name) { fail Rejection(:used, "motif {entry.key()} has that color") }
  }

  for entry in @copies.all() {
    if entry.value().sewn is some(motif) and motif.has_color(name) {
      fail Rejection(:used, "copy {entry.key()} is sewn with that color")
    }
  }

  for (ground_name, ground) in @grounds() {
    if ground.color == name { fail Rejection(:used, "ground {ground_name} has that color") }
  }

  @colors.remove(name)
}

fn State.check_color(self, name: Name) {
  if not @colors.has(name) { fail Rejection(:missing, "there's no color {name}") }
}
