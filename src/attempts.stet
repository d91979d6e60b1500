// Carries out a plan, and tries again for the files that changed meanwhile.
import io
import tasks
import unix { Metadata }
import ./batch { Progress }
import ./boundaries { Boundaries }
import ./caution { Caution }
import ./options { Apply }
import ./plan { Plan, Split, moves_only_chosen_names, nothing_crosses }
import ./problems { Problem, Trouble }
import ./recovery
import ./scope { Scope }
import ./space
import ./survey { Survey }

const pause_before_retry = 1s

// Returns why each file that's still shared is so. That comes from a last survey, and not from what
// we believe we did, and `plan` ends up as that survey's.
pub fn separate_all(
  root: io.Folder,
  root_path: Path,
  boundaries: Boundaries,
  scope: Scope,
  edit plan: Plan,
  how: Apply,
  edit progress: Progress,
) -> List<Problem> {
  proved require moves_only_chosen_names(plan.splits, scope)

  // No attempt, first or later, is given a name outside the chosen shows to switch.
  claim before attempt_once(_, begun, _, _, _) { moves_only_chosen_names(begun, scope) }

  // Nothing is left only if the plan was empty, or the last survey found nothing to split.
  claim if succeeds and result.is_empty() and not (old plan).splits.is_empty() {
    last Survey.of(_, asked) returned found
      and identical(asked, boundaries)
      and nothing_crosses(found.files, scope)
      and (plan.others_cross or nothing_crosses(found.files, :every_show))
  }

  // No survey's leftovers are forgotten.
  claim if succeeds and progress.leftovers.is_empty() {
    (old progress).leftovers.is_empty()
      and every Survey.of returned found { found.temporary.is_empty() }
  }

  // No attempt is begun unless its copies fit in the room that was last read as free.
  claim before attempt_once(_, begun, _, _, _) {
    last space.needs(_, _) returned found and space.has_room(found, begun)
  }

  for attempt in 0..=how.retries {
    due = plan.splits.filter(split => is_worth_trying(problems_of(split, progress)))
    if due.is_empty() { break }

    // Files may have grown, or been linked again, since the first plan.
    if not space.needs(root_path, due).all(need => need.fits()) {
      for split in due {
        progress.left[survey.key_of(split.file.metadata)] = for_each_copy(split, :no_room)
      }

      break
    }

    attempt_once(root, due, scope, how.caution(), edit progress)
    has_changing_file = progress.left.any(
      (key, found) => is_worth_trying(found) and not progress.has_given_up_on(key.device)
    )
    if attempt < how.retries and has_changing_file { _ = tasks.sleep(pause_before_retry) }

    surveyed = Survey.of(root, boundaries)
    progress.report_leftovers(surveyed.temporary)
    scope.check_present(root)
    plan = Plan.of(surveyed.files, scope)
  }

  plan.splits.flat_map(split => problems_of(split, progress))
}

// On a disk that can't exchange two names, no file is worth another try.
fn problems_of(split: Split, progress: Progress) -> List<Problem> {
  claim not result.is_empty()

  found = latest_problems_of(split, progress)
  if is_worth_trying(found) and progress.has_given_up_on(split.file.metadata.device) {
    return for_each_copy(split, :no_exchange)
  }

  found
}

fn latest_problems_of(split: Split, progress: Progress) -> List<Problem> {
  claim not result.is_empty()

  if progress.left.get(survey.key_of(split.file.metadata)) is some(found) and not found.is_empty() {
    return found
  }

  [Problem { paths: split.file.names.map(name => name.path), trouble: :newly_linked }]
}

fn for_each_copy(split: Split, trouble: Trouble) -> List<Problem> {
  split.copies.map((_, moved) => Problem { paths: moved.map(name => name.path), trouble })
}

fn is_worth_trying(found: [Problem]) -> Bool {
  found.any(problem => problem.trouble is :changed | :being_written | :newly_linked)
}

fn attempt_once(
  root: io.Folder,
  splits: [Split],
  scope: Scope,
  caution: Caution,
  edit progress: Progress,
) {
  for split in splits {
    _ = progress.left.swap_remove(survey.key_of(split.file.metadata))
  }

  now = Clock.now()
  _ = tasks.sleep(splits.map(split => time_to_settle(split.file.metadata, now)).max() else 0s)

  var rest = splits
  while not rest.is_empty() {
    size = batch.next_size(rest)
    due = rest[..size].filter(split => not progress.has_given_up_on(split.file.metadata.device))
    rest = rest[size..]
    if due.is_empty() { continue }

    batch.separate(root, due, scope, caution, edit progress) catch failure {
      // If this fails too, the journal stays for the next run.
      tasks.uncanceled(
        forever,
        () => recovery.abandon(root, caution, edit progress.warnings),
      ) catch e {
        Log.line("unpick: couldn't clear up: {e}")
      }

      fail failure
    }
  }
}

// An edit in the same tick of the disk's clock as the one before leaves the file's times alone. So
// a file that has only just changed isn't copied until that tick is over.
fn time_to_settle(file: Metadata, now: Moment) -> Duration {
  tick = if file.changed.subsecond_nanos == 0 { 2s } else { 20ms }
  if now - file.changed.moment() < tick { tick } else { 0s }
}
