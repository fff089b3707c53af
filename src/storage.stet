// Keeps the plan in its file, without overwriting what anybody else has saved there.
import io
import ./app
import ./plan { Plan }
import ./plan_file

pub type Storage {
  path: Path,
  // What the file may hold if nobody else has touched it. A save that failed may still have gone
  // through, so after one there are two possibilities.
  ours: List<List<u8>>,
}

pub data ChangedElsewhere {}

ChangedElsewhere is Shown {
  fn text(self) -> LogLine { "another program has changed the file" }
}

// A file that doesn't exist yet is an empty plan.
pub fn open(path: Path) -> (Storage, Plan) {
  // There's no Storage, and so no way to save, for a file that couldn't be read or understood.
  claim if succeeds { plan_file.decode never failed }
  claim if succeeds {
    plan_file.decode returned _ or io.read failed io.Error { reason: :missing, .. }
  }

  bytes = io.read(path) catch io.Error { reason: :missing, .. } {
    return (Storage { path, ours: [] }, app.empty_plan())
  }

  plan = plan_file.decode(bytes)
  (Storage { path, ours: [bytes] }, plan)
}

pub fn Storage.has_file(self) -> Bool { not @ours.is_empty() }

pub fn Storage.save(edit self, plan: Plan) {
  bytes = plan_file.encode(plan).into_bytes()
  path = @path
  io.update(path, wait: 2s, found => {
    if found is some(current) and not @ours.any(known => known == current) {
      fail ChangedElsewhere {}
    }

    @ours = [bytes]
    if found is some(current) { @ours.push(copy current) }
    bytes
  })

  @ours = [bytes]
}
