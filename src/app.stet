// The state of the interface, and what the user can do to it. Nothing here knows about the screen.
part arranging, inviting, seating

import ./dialogs { Dialog, Distances }
import ./grid { Direction, Square }
import ./hall { Hall }
import ./keep_apart
import ./plan { ApartCm, Feud, Plan, sets_only_own_cm }

pub type App {
  pub readonly plan: Frozen<Plan>,
  // Goes up whenever the plan changes.
  pub readonly revision: Int = 0,
  pub readonly cursor: Square = Square { x: 0, y: 0 },
  // What the last action did, or why it was refused.
  pub readonly notice: Text = "",
  // Why the last save failed, or empty.
  pub readonly save_problem: Text = "",
  pub readonly carry: Carry? = none,
  // The guests in the order of the list on the screen.
  pub readonly listed: List<GuestId>,
  pub readonly selected_row: Size = 0,
  pub readonly warnings: List<Feud>,
  pub dialog: Dialog? = none,
  // Set by the print preview. Whoever writes the files clears it.
  pub wants_printouts: Bool = false,
  past: List<Frozen<Plan>> = [],
  future: List<Frozen<Plan>> = [],
}
  // The list and the warnings on the screen are always those of the plan in hand.
  claim is_list_of(@plan.value, @listed)
  claim is_permutation(@warnings, keep_apart.warnings(@plan.value))
  // Saving goes by the revision, so a change that left it alone would be lost.
  claim every method {
    @revision > old @revision or (@revision == old @revision and identical(@plan, old @plan))
  }

// A new hall fits an 80 by 24 terminal.
pub fn empty_plan() -> Plan { Plan(Hall.empty(25, 15)) }

pub fn App.new(take plan: Plan) -> App {
  App {
    cursor: plan.hall.floor().nearest(Square { x: 3, y: 3 }),
    listed: list_order(plan),
    warnings: keep_apart.warnings(plan),
    plan: Frozen.of(plan),
  }
}

pub fn App.move_cursor(edit self, direction: Direction, count: Int) {
  to = @plan.hall.floor().nearest(@cursor.step(direction, count))
  @drag((to.x - @cursor.x).abs() + (to.y - @cursor.y).abs(), direction)
  @cursor = to
}

pub fn App.say(edit self, notice: Str) { @notice = notice }

pub fn App.set_save_problem(edit self, problem: Str) { @save_problem = problem }

// Every change to the plan comes through here, and is one step to undo.
fn App.commit(edit self, take changed: Plan) {
  claim identical(@plan.value, old changed)
    or (identical(@plan, old @plan) and old changed == @plan.value)
  claim identical(self, old self)
    or (identical(@past, old @past + [old @plan]) and @future.is_empty())

  if changed == @plan.value { return }
  @past.push(@plan)
  @future.clear()
  @show_plan(Frozen.of(changed))
}

fn App.show_plan(edit self, take plan: Frozen<Plan>) {
  was_selected = @selected()
  @plan = plan
  @revision += 1
  @warnings = keep_apart.warnings(@plan.value)
  @listed = list_order(@plan.value)
  @reselect(was_selected)
  @cursor = @plan.hall.floor().nearest(@cursor)
}

// Every version of the plan, oldest first. Undo and redo only step along it.
spec fn App.history(self) -> [Frozen<Plan>] { @past + [@plan] + @future.reversed() }

pub fn App.undo(edit self) {
  claim identical(@history(), (old self).history())
  claim @past.size == max(old @past.size - 1, 0)

  earlier = @past.pop() else return @say("There's nothing to undo.")
  @future.push(@plan)
  @show_plan(earlier)
  @say("Undone.")
}

pub fn App.redo(edit self) {
  claim identical(@history(), (old self).history())
  claim @future.size == max(old @future.size - 1, 0)

  later = @future.pop() else return @say("There's nothing to redo.")
  @past.push(@plan)
  @show_plan(later)
  @say("Redone.")
}
