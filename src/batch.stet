// Separates a batch of files, which share one journal and its few syncs.
import file_details
import io
import unix { Metadata }
import ./caution { Caution }
import ./clearing
import ./copying
import ./journal { Journal }
import ./lookup
import ./moves { Move }
import ./plan { Split }
import ./problems { Problem, Trouble }
import ./scope { Scope }
import ./slots { Slot }
import ./space
import ./stamps { Stamp }
import ./survey { FileKey }
import ./switching
import ./syncing

// A larger batch would be quicker, but gives its files longer to change before they're switched.
const full_batch_names = 1000
const full_batch_bytes = 256 << 20

// What a run has done so far. `left` has the troubles of each file's latest attempt.
pub data Progress {
  copies: Int = 0,
  names: Int = 0,
  left: Map<FileKey, List<Problem>> = Map(),
  warnings: List<Problem> = [],
  leftovers: Set<Text> = Set(),
  devices_without_exchange: Set<Int> = Set(),  // Nothing more is tried on these disks.
}

pub fn Progress.has_given_up_on(self, device: Int) -> Bool { @devices_without_exchange.has(device) }

// Names each leftover once. A spare that this run has kept was named then.
pub fn Progress.report_leftovers(edit self, paths: [Text]) {
  claim if @leftovers.is_empty() { paths.is_empty() and (old @leftovers).is_empty() }

  for path in paths {
    was_kept = @warnings.any(warning => warning.trouble is :stranded(_) and warning.paths.has(path))
    if not @leftovers.has(path) and not was_kept {
      Problem { paths: [path], trouble: :leftover }.print()
    }

    @leftovers.add(path)
  }
}

// One copy to make.
data Job { file: Metadata, slots: List<Slot> }

// One copy that has been made.
data Ready { job: Job, move: Move }

// How many of `splits` the next batch should take.
pub fn next_size(splits: [Split]) -> Int {
  claim if not splits.is_empty() { 1 <= result <= splits.size }

  var name_count = 0, bytes = 0
  for index, split in splits {
    name_count += split.moved_name_count()
    bytes += space.bytes_to_copy(split)
    if name_count >= full_batch_names or bytes >= full_batch_bytes { return index + 1 }
  }

  splits.size
}

// A trouble with one file goes in `progress`. After a failure, call `recovery.abandon`.
pub fn separate(
  root: io.Folder,
  splits: [Split],
  scope: Scope,
  caution: Caution,
  edit progress: Progress,
) {
  // No name is switched until the copies have been synced, and the journal of them saved.
  claim before Slot.exchange(_, _, _) {
    last make_copies returned made
      and (last journal.save(_, saved) returned _
        and saved.drafts.is_empty()
        and saved.moves.size == made.size
        and every at in 0..made.size { identical(saved.moves[at], made[at].move) })
  }

  claim before copying.make_copy(_, _, _, _, _) { journal.save returned _ }

  jobs = splits.flat_map(split => split.copies.map((_, moved) => {
    Job { file: split.file.metadata, slots: moved.map(name => Slot.new(root, name.path)) }
  }))

  journal.save(root, Journal { drafts: jobs.flat_map(job => job.slots) })
  copies = make_copies(root, jobs, caution, edit progress)

  recorded = Journal { moves: copies.map(ready => ready.move), scope }
  journal.save(root, recorded)
  for key, of_one_file in copies.group_by(ready => survey.key_of(ready.job.file)) {
    if progress.has_given_up_on(key.device) { continue }
    switch_file(root, of_one_file, caution, edit progress)
  }

  clearing.finish(root, recorded, edit progress.warnings)
}

// Returns the copies that were made. They're durable, and so is the removal of any that failed.
fn make_copies(
  root: io.Folder,
  jobs: [Job],
  caution: Caution,
  edit progress: Progress,
) -> List<Ready> {
  claim if succeeds { last io.Folder.sync_all returned _ }

  var copies = List<Ready>(), abandoned = List<Slot>()
  for job in jobs {
    copies.push(Ready {
      job,
      move: problems.of_one_file(() => stage(root, job, caution)),
    }) catch Trouble(trouble) {
      progress.note(job, trouble)
      abandoned.extend(job.slots)
    }
  }

  clearing.discard_drafts(root, abandoned, edit progress.warnings)
  folders = slots.folders_of(copies.flat_map(ready => ready.job.slots))
  syncing.sync(root, copies.map(ready => ready.job.slots[0].spare()) + folders)
  copies
}

// Makes the copy, with a spare name beside each name that will move to it.
fn stage(root: io.Folder, job: Job, caution: Caution) -> Move {
  first = job.slots[0]
  made = root.with_parent(first.name, (folder, name) => {
    copying.make_copy(folder, name, first.spare_name(), job.file, caution)
  })

  for slot in job.slots[1..] {
    file_details.make_hard_link_in(root, first.spare(), slot.spare())
  }

  // The copy is stamped as it was checked, since someone may have changed it by now.
  Move {
    original: Stamp.of(job.file, made.digests.original),
    duplicate: Stamp { ..Stamp.of(made.file, made.digests.duplicate), links: job.slots.size },
    slots: job.slots,
  }
}

fn switch_file(root: io.Folder, copies: [Ready], caution: Caution, edit progress: Progress) {
  problems.of_one_file(() => check_as_surveyed(root, copies)) catch Trouble(trouble) {
    for ready in copies { progress.note(ready.job, trouble) }
    return
  }

  for ready in copies {
    switching.switch(root, ready.move, caution) catch Trouble(trouble) {
      progress.note(ready.job, trouble)
      continue
    }

    progress.copies += 1
    progress.names += ready.job.slots.size
    switching.restore_access_time(root, ready.move, ready.job.file.accessed)
  }
}

// This is checked once for all of a file's copies, since the first switch moves its change time.
fn check_as_surveyed(root: io.Folder, copies: [Ready]) {
  Job { file, slots: first_slots } = copies[0].job
  for ready in copies {
    if not ready.job.slots.all(slot => lookup.leads_to(root, slot.name, file.inode)) {
      fail Trouble.changed
    }
  }

  copying.check_unchanged(root, first_slots[0].name, file)
}

fn Progress.note(edit self, job: Job, trouble: Trouble) {
  problem = Problem { paths: job.slots.map(slot => slot.name), trouble }
  if trouble is :no_exchange { @devices_without_exchange.add(job.file.device) }
  if trouble is :diverged | :may_be_apart {
    problems.warn(edit @warnings, problem)  // No later attempt can mend this.
  } else {
    @left.get_or_insert(survey.key_of(job.file), []).push(problem)
  }
}
