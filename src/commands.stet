// The requests that write. Each one edits a draft of the State, which is discarded if the command
// is rejected, so a command doesn't have to undo its earlier edits.
import ./layouts { Placement }
import ./names { Name }
import ./protocol { Command }
import ./queries
import ./rejection { Rejection }
import ./state {
  Change, CopyId, State, is_chosen, is_edit_made, is_slid, keeps_gifts, unpick_action,
}

// Carries out a command from `author`, who is one of `members`. Returns the lines of the reply.
pub fn run(edit state: State, command: Command, author: Name, members: [Name]) -> List<Text> {
  // **Sewn work.** No command moves, changes or removes a sewn copy, but an UNPICK from its own
  // maker that names it or its placement.
  claim every id: CopyId {
    if (old state).copies.row(id) is some(before) and before.sewn is not none {
      state.copies.row(id) == before
        or (command is :unpick(selections) and is_chosen(id, before, selections, author))
    }
  }

  // Nor does the cloth change under a sewn copy, or the length of its stitches.
  claim every id: CopyId {
    if (old state).copies.row(id)?.sewn is not none {
      state.cloth == (old state).cloth and state.stitch == (old state).stitch
    }
  }

  // SEW marks each copy that was chosen, where it is and with the strokes that it showed.
  claim if succeeds and command is :sew(selections) {
    every id: CopyId {
      if (old state).copies.row(id) is some(before) and is_chosen(id, before, selections, author) {
        state.copies.row(id) is some(after)
          and after.sewn is some(strokes)
          and (old state).shown(id, before) == strokes
          and after.spot == before.spot
          and after.maker == author
      }
    }
  }

  // Nothing else marks a copy, and UNPICK unmarks all that it names.
  claim if succeeds {
    every id: CopyId {
      if state.copies.row(id) is some(after) and after.sewn is not none {
        match command {
          :sew(selections) =>
            (old state).copies.row(id) == after or is_chosen(id, after, selections, author)
          :unpick(selections) =>
            (old state).copies.row(id) == after and not is_chosen(id, after, selections, author)
          else => (old state).copies.row(id) == after
        }
      }
    }
  }

  // **Siblings.** An edit is made as it was seen on its target, and reaches every unsewn sibling.
  claim if succeeds and command is :edit_motif(target, stroke_edit) {
    is_edit_made(old state, state, target, stroke_edit)
  }

  // **No stroke twice.** A DRAW is refused if its target already shows that stroke.
  claim if command is :edit_motif(target, stroke_edit)
      and (old state).is_redrawn(target, stroke_edit) {
    fails
  }

  // An edit is only refused if making it fails, or cutting the rows and recounting does.
  claim if command is :edit_motif(_, _) {
    succeeds == (State.edit_motif never failed and State.finish_change never failed)
  }

  // **Slips.** Only a MOVE leaves a slip to put right, and only until the next change.
  claim if succeeds {
    state.latest is some(latest)
      and if command is :edit_motif(target, stroke_edit) {
        (old state).is_slip_of(latest.slip, target, stroke_edit)
      } else {
        latest.slip is none
      }
  }

  // **Slides.** Just that placement moves, and each copy keeps its number and its maker.
  claim if succeeds and command is :slide(name, slide) { is_slid(old state, state, name, slide) }

  // **Whole borders.** No command leaves a border cut off, squeezed, short of a motif or out of
  // step.
  claim if succeeds and (old state).has_whole_borders() { state.has_whole_borders() }

  // **Makers.** A border's copies go to whoever was given their middles. Only ASSIGN, SEW and
  // removing the border change what was given, or who has the rest.
  claim if succeeds and (old state).has_whole_borders() and (old state).follows_gifts() {
    state.follows_gifts()
  }

  claim if succeeds and command is not (:assign(_, _) | :sew(_) | :remove_placement(_)) {
    keeps_gifts(old state, state) and every name: Name {
      if (old state).placements.row(name) is some(placement) {
        state.placements.row(name) == placement
          or (command is :slide(slid, _)
            and slid == name
            and state.placements.row(name)?.maker == placement.maker)
      }
    }
  }

  // **Rows.** Every unsewn row stitches the runs that are free now and long enough, and no more.
  claim if succeeds { state.has_cut_rows() }

  // **Totals.** Every stroke of every copy is counted again.
  claim if succeeds { state.is_counted() }

  // Watchers and AT rely on each change having a revision of its own.
  claim if succeeds { state.revision == (old state).revision + 1 }

  var lines = List<Text>(), change = Change { author, action: action_of(command) }
  match command {
    :set_cloth(cloth) => state.set_cloth(cloth)
    :set_stitch(length) => state.set_stitch(length)
    :set_clearance(distance) => state.clearance = distance
    :set_color(name, rgb) => state.set_color(name, rgb)
    :remove_color(name) => state.remove_color(name)
    :add_motif(name, color, points) => state.add_motif(name, color, points)
    :edit_motif(target, stroke_edit) => {
      outcome = state.edit_motif(target, stroke_edit)
      change.slip = outcome.slip
      lines.push("stroke {outcome.stroke}")
    }
    :remove_motif(name) => state.remove_motif(name)
    :place(name, motif, layout, is_mirrored) =>
      state.place(name, Placement { motif, layout, is_mirrored, maker: author })
    :slide(name, slide) => state.slide(name, slide)
    :remove_placement(name) => state.remove_placement(name)
    :assign(maker, selections) => {
      if not members.has(maker) { fail Rejection(:missing, "there's no member {maker}") }
      state.assign(maker, selections)
    }
    :sew(selections) => lines.push("marked {state.sew(selections, author)}")
    :unpick(selections) => lines.push("marked {state.unpick(selections, author)}")
  }

  state.finish_change(change)
  lines.push(queries.status_line(state))
  lines
}

table action_of(command: Command) -> Str {
  :set_cloth(_)       => "cloth"
  :set_stitch(_)      => "stitch"
  :set_clearance(_)   => "clearance"
  :set_color(_, _)    => "color"
  :add_motif(_, _, _) => "motif"
  :edit_motif(_, _)   => "edit"
  :place(_, _, _, _)  => "place"
  :slide(_, _)        => "slide"
  :remove_color(_) or :remove_motif(_) or :remove_placement(_) => "remove"
  :assign(_, _)       => "assign"
  :sew(_)             => "sew"
  :unpick(_)          => unpick_action
}
